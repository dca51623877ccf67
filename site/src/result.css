dialog.result { display: grid; grid-auto-rows: max-content; gap: 12px; width: min(720px, 100vw - 16px); max-width: none; max-height: calc(100dvh - 16px); padding: 20px 20px 0; overflow-y: auto }
dialog.result > * { margin-block: 0 }

h2, p, figure, dl, dd, ol, li { margin: 0 }
p { color: var(--faint); font-size: 0.92rem; line-height: 1.35 }

figure { border-radius: 12px; overflow: hidden; background: #171020 }
canvas { display: block; width: 100%; height: auto }

dl { display: flex; flex-wrap: wrap; justify-content: space-between; gap: 6px 18px }
dt { font-size: 0.75rem; color: var(--faint) }
dd { font: 400 1.25rem/1.2 var(--font-heading) }

ol { display: flex; flex-wrap: wrap; gap: 4px 16px; padding: 0; font-size: 0.82rem }
li { display: flex; align-items: center; gap: 6px }
li b { min-width: 18px; border-radius: 9px; font-size: 0.7rem; line-height: 18px; text-align: center; color: var(--ink); background: #fff3d0 }
#joins b { flex: none; width: 22px; line-height: 22px; border-radius: 0; background: var(--stitch); clip-path: polygon(50% 0, 100% 50%, 50% 100%, 0 50%) }

.heading { display: flex; flex-wrap: wrap; align-items: center; justify-content: space-between; gap: 8px }

/* On a short screen the result scrolls, and its buttons stay in sight. */
dialog.result footer { position: sticky; bottom: 0; margin: 0; padding: 8px 0 16px; background: inherit }

dialog.result footer button { padding-inline: 12px }
dialog.result footer > :first-child { margin-inline-end: auto }
#joins-left { padding: 1px 6px; border-radius: 9px; font-size: 0.75rem; color: inherit; background: #1a132226 }

/* Four buttons need all of a phone's width, so the count of joins goes under its label. */
@media (max-width: 639px) {
  dialog.result footer .primary { flex-direction: column; gap: 0; height: auto; padding-block: 2px; line-height: 1.15 }
  #joins-left { padding: 0; background: none }
}

@media (max-width: 559px) and (orientation: landscape) {
  dialog.result footer button { padding-inline: 6px; font-size: 0.8rem }
}

/* Upright, a phone has the buttons in two rows, and gives the skein all the width that it can. */
@media (max-width: 559px) and (orientation: portrait) {
  dialog.result { gap: 10px; padding: 14px 12px 0 }
  dialog.result footer { display: grid; grid-template-columns: auto auto; justify-content: stretch; padding-bottom: 12px }
  dialog.result footer > :first-child { margin-inline-end: 0 }
  dialog.result footer > :nth-child(3):last-child { grid-column: 1 / -1 }
}

/* A short, wide window has the skein beside the verdict, as large as the room over the buttons allows.
   36 / 17 must agree with the picture's width and height in draw/hank.stet. */
@media (max-height: 560px) and (orientation: landscape) {
  dialog.result { grid-template-columns: min(58%, (100dvh - 96px) * 36 / 17) minmax(0, 1fr); gap: 6px 16px; width: min(960px, 100vw - 16px); padding: 10px 12px 0 }
  figure { grid-area: 1 / 1 / span 2; align-self: start }
  .heading { align-self: end }
  dialog.result h2 { font-size: 1.4rem }
  p { align-self: start; font-size: 0.85rem; line-height: 1.25 }
  dl, ol { grid-column: 1 / -1 }
  dialog.result footer { grid-column: 1 / -1; padding: 6px 0 8px }
}
