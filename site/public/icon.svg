<svg xmlns="http://www.w3.org/2000/svg" viewBox="0 0 32 32">
  <rect width="32" height="32" rx="7" fill="#1a1322"/>
  <path d="M16 0v29" stroke="#f6ecd6" stroke-width="2"/>
  <circle cx="16" cy="13" r="5.5" fill="#f4d060"/>
  <ellipse cx="16" cy="22" rx="11" ry="3.6" fill="#4fc7bd"/>
</svg>
