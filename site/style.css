@import "stet/look";

@palette { color: #e9a94a; gray: warm }

:root {
  --font-heading: "Iowan Old Style", Georgia, serif;
  --ink: #1a1322;
  --wool: #f6ecd6;
  --faint: #c3b4c6;
  --mark: #ff4d6d;
}

/* On a wide screen the mill fills the window, and the panels float in the sky on either side. */
main { position: fixed; inset: 0; overflow: hidden; background: var(--ink); color: var(--wool) }
#stage { position: absolute; inset: 0; width: 100%; height: 100%; max-width: none }

.panel { position: absolute; top: 12px; width: 184px; padding: 14px; border-radius: 14px; background: #1a1322d9 }
.panel.left { left: 12px }
.panel.right { right: 12px }

/* On a narrow one they go above it, so that they never cover the mill. */
@media (max-aspect-ratio: 39/25) {
  main { display: grid; grid-template: "right" auto "left" auto "stage" minmax(0, 1fr) / minmax(0, 1fr) }
  #stage { position: static; grid-area: stage }
  .panel { position: static; width: auto; padding: 6px 12px; border-radius: 0 }
  .panel.left { grid-area: left }
  .panel.right { grid-area: right }
}
