/* Where the mill, the panels and the advice go. There are two layouts.

   In a wide window the mill fills it, and the panels float in the sky on either side. In any other
   they're stacked above the mill, so that they never cover it. The change comes at 39/25, or 1.56,
   which lies between two common shapes. A laptop's 16:10 has the width to spare for the panels, and
   a small phone's 3:2 doesn't. A media query can't use a variable, so the 39/25 in gauges.css,
   pads.css and pause.css must agree with the two here. */

/* A descent doesn't scroll, so its text follows the browser's font size only as far as there's room. */
:global(:root:has(.panel)) { font-size: min(1rem, max(16px, var(--largest-font))); --largest-font: min(5vh, 2.8vw) }

main {
  /* With its inset, a panel must fit in the margin that stage.stet leaves, which is 16 pixels wider. */
  --panel-width: min(184px, 30vw - 16px);
  /* Parts float over the mill here, and take their places in a grid when stacked. */
  --part-position: absolute;
  position: fixed;
  inset: 0;
  overflow: hidden;
  outline: none;
  background: var(--ink);
  color: var(--wool);
}
:global(#stage) { position: absolute; inset: 0; width: 100%; height: 100%; max-width: none }

.panel { position: var(--part-position); top: 12px; width: var(--panel-width); padding: 14px; border-radius: 14px; background: #1a1322d9 }
.panel.left { left: 12px }
.panel.right { right: 12px }
.panel :global(.tools) { margin: 8px -6px -6px }

.advice { position: var(--part-position); inset: auto calc(var(--panel-width) + 26px) 12px; margin: 0; text-align: center; pointer-events: none }
.advice span { display: inline-block; padding: 7px 16px; border-radius: 16px; line-height: 1.3; background: #1a1322e0 }

@media (max-height: 480px), (max-width: 700px) { .advice { font-size: 0.8rem } }

/* This height must agree with the one at which pads.css makes its buttons shorter. */
@media (max-height: 319px) { .panel { top: 6px; padding-block: 8px } }

/* The stacked layout. */
@media (max-aspect-ratio: 39/25) {
  :global(:root:has(.panel)) { --largest-font: 5vmin }
  main { --part-position: static; display: grid; grid-template: "right" auto "left" auto "stage" minmax(0, 1fr) "pads" auto / minmax(0, 1fr) }
  :global(#stage) { position: static; grid-area: stage }
  .panel { width: auto; padding: 6px 12px; border-radius: 0 }
  .panel.left { grid-area: left }
  .panel.right { grid-area: right; display: flex; justify-content: space-between; align-items: center; padding-block: 2px 0 }
  .panel :global(.tools) { margin: 0 -8px 0 0 }
  .advice { grid-area: stage; align-self: end; padding: 8px }
}

/* Between a sign and two lines of advice, a short window needs 40 pixels for the spindle and the mark. */
@media (max-aspect-ratio: 39/25) and (max-height: 359px) {
  .advice { padding-block: 2px }
  .advice span { padding-block: 3px }
}
