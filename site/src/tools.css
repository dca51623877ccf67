.tools { display: flex; justify-content: space-between }
button { max-width: max(44px, var(--panel-width) * 0.3); color: var(--faint); background: none; touch-action: none }

/* The smallest phones have no room for three tools of the usual width. */
@media (max-width: 359px) {
  button { width: 34px; min-width: 0; padding-inline: 0 }
}
