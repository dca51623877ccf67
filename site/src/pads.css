.swing, .pace { position: absolute; bottom: 12px; width: var(--panel-width); display: grid; grid-template-columns: 1fr 1fr; gap: 6px }
.swing { left: 12px }
.pace { right: 12px }

/* The pause dialog takes these buttons' place. */
:global(main:has(dialog.paused)) .pads { visibility: hidden }

button {
  display: grid;
  place-content: center;
  justify-items: center;
  gap: 2px;
  min-height: 66px;
  padding: 6px 2px;
  border: 1px solid #ffffff24;
  border-radius: 14px;
  font-size: 0.78rem;
  line-height: 1.1;
  text-align: center;
  color: var(--wool);
  background: #1a1322d9;
  touch-action: none;
  user-select: none;
  -webkit-user-select: none;
}
button[aria-pressed="true"] { color: var(--ink); background: #f4d060 }
button :global(svg) { width: 22px; height: 22px }
kbd { margin-top: 2px; font-size: 0.7rem; color: inherit; border-color: #8888; background: none }

@media (pointer: coarse), (max-height: 480px) { kbd { display: none } }

/* Each 39/25 below must agree with app.css, which explains it. */

/* A phone on its side has this little room under the browser's bars, and the tools need some too.
   The height must agree with the one at which app.css tightens the panels. */
@media (max-height: 319px) and (aspect-ratio > 39/25) {
  .swing, .pace { bottom: 6px }
  button { min-height: 44px; padding-block: 2px }
}

@media (max-aspect-ratio: 39/25) {
  .pads { grid-area: pads; display: flex; justify-content: space-between; gap: 16px; padding: 8px }
  .swing, .pace { position: static; width: auto; display: flex }
  .swing { flex: 0 1 200px }
  .pace { flex: 0 1 406px }

  /* The pause dialog takes these buttons' place, so they grow with the font as it does. */
  button { flex: 1; min-height: max(66px, 4.125rem); background: #2b2138 }
}

/* The smallest phones need the gaps' room, to keep six buttons as wide as a finger. */
@media (max-width: 399px) and (max-aspect-ratio: 39/25) {
  .pads { gap: 8px; padding-inline: 4px }
  .swing, .pace { gap: 3px }
}
