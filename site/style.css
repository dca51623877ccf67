@import "stet/look";

@palette { color: #e9a94a; gray: warm }

:root {
  --font-heading: "Iowan Old Style", Georgia, serif;
  --ink: #1a1322;
  --wool: #f6ecd6;
  --faint: #c3b4c6;
  --mark: #ff4d6d;
  --stitch: #19c2b4;
  /* With its inset, a panel has to fit in the margin that stage.stet leaves. */
  --panel-width: min(184px, 30vw - 16px);
  --menu-width: min(400px, 50vw);
  --demo-height: 34dvh;
}

/* A descent doesn't scroll, so its text follows the browser's font size only as far as there's room. */
:root:has(.panel) { font-size: min(1rem, max(16px, var(--largest-font))); --largest-font: min(5vh, 2.8vw) }

/* On a wide screen the mill fills the window, and the panels float in the sky on either side. */
main { position: fixed; inset: 0; overflow: hidden; outline: none; background: var(--ink); color: var(--wool) }
#stage { position: absolute; inset: 0; width: 100%; height: 100%; max-width: none }

.panel { position: absolute; top: 12px; width: var(--panel-width); padding: 14px; border-radius: 14px; background: #1a1322d9 }
.panel.left { left: 12px }
.panel.right { right: 12px }

.tools { display: flex; justify-content: space-between; margin: 8px -6px -6px }
.tools button { max-width: max(44px, var(--panel-width) * 0.3); color: var(--faint); background: none; touch-action: none }

.signpost { position: absolute; inset: 0 0 auto; display: flex; justify-content: center; pointer-events: none }

.advice { position: absolute; inset: auto calc(var(--panel-width) + 26px) 12px; margin: 0; text-align: center; pointer-events: none }
.advice span { display: inline-block; padding: 7px 16px; border-radius: 16px; line-height: 1.3; background: #1a1322e0 }

@media (max-height: 480px), (max-width: 700px) { .advice { font-size: 0.8rem } }
@media (max-height: 319px) { .panel { top: 6px; padding-block: 8px } }

/* On a narrow one they go above it, so that they never cover the mill. */
@media (max-aspect-ratio: 39/25) {
  :root:has(.panel) { --largest-font: 5vmin }
  main { display: grid; grid-template: "right" auto "left" auto "stage" minmax(0, 1fr) "pads" auto / minmax(0, 1fr) }
  #stage { position: static; grid-area: stage }
  .panel { position: static; width: auto; padding: 6px 12px; border-radius: 0 }
  .panel.left { grid-area: left }
  .panel.right { grid-area: right; display: flex; justify-content: space-between; align-items: center; padding-block: 2px 0 }
  .tools { margin: 0 -8px 0 0 }
  .signpost { position: static; grid-area: stage; align-self: start }
  .advice { position: static; grid-area: stage; align-self: end; padding: 8px }
}

/* Between a sign and two lines of advice, a short window needs 40 pixels for the spindle and the mark. */
@media (max-aspect-ratio: 39/25) and (max-height: 359px) {
  .advice { padding-block: 2px }
  .advice span { padding-block: 3px }
}

/* The smallest phones have no room for three tools of the usual width. */
@media (max-width: 359px) {
  .tools button { width: 34px; min-width: 0; padding-inline: 0 }
}

/* The demo plays beside the menu, or above it on a phone. */
main.at-menu { display: block }
.at-menu #stage { position: absolute; left: var(--menu-width); width: calc(100% - var(--menu-width)) }

@media (max-width: 700px) and (orientation: portrait) {
  .at-menu #stage { left: 0; width: 100%; height: var(--demo-height) }
}

dialog { border-color: #ffffff1f; background: #211829; color: var(--wool) }
dialog h2 { font: 400 1.7rem/1.1 var(--font-heading) }
