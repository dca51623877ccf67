/* The colors and fonts that every part shares. The layout is in src/app.css, and each part has its own sheet. */
@import "stet/look";

@palette { color: #e9a94a; gray: warm }

:root {
  --font-heading: "Iowan Old Style", Georgia, serif;
  --ink: #1a1322;
  --wool: #f6ecd6;
  --faint: #c3b4c6;
  --mark: #ff4d6d;
  --stitch: #19c2b4;
}

dialog { border-color: #ffffff1f; background: #211829; color: var(--wool) }
dialog h2 { font: 400 1.7rem/1.1 var(--font-heading) }
