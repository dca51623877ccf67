/* The demo plays beside the menu, or above it on a phone. */
:global(main.at-menu) { --menu-width: min(400px, 50vw); --demo-height: 34dvh; display: block }
:global(.at-menu #stage) { position: absolute; left: var(--menu-width); width: calc(100% - var(--menu-width)) }

.menu {
  position: absolute;
  inset: 0 auto 0 0;
  width: var(--menu-width);
  display: grid;
  align-content: safe center;
  gap: clamp(10px, 10dvh - 60px, 18px);
  padding: 16px 28px;
  overflow-y: auto;
  background: var(--ink);
}

h1 { margin: 0 0 10px; font: 400 2rem/1.05 var(--font-heading) }
h1 em { display: block; font-size: 3.2rem; color: #f4d060 }
p { margin: 0; font-size: 0.95rem; color: var(--faint) }

.mills { display: grid; gap: 4px }
.mills button {
  display: grid;
  grid-template-columns: 1fr auto;
  align-items: center;
  gap: 0 8px;
  padding: 7px 12px;
  border: 1px solid transparent;
  border-radius: 10px;
  text-align: start;
}
.mills button:hover { background: #ffffff0d }
.mills button[aria-pressed="true"] { border-color: #e9a94a; background: #e9a94a1c }
.mills b { font: 600 1.05rem var(--font-heading) }
.mills small { grid-column: 1; color: var(--faint) }
.record { grid-area: 1 / 2 / 3; display: grid; justify-items: end; font-size: 0.75rem; line-height: 1.2; color: var(--faint) }
.rosette { font-size: 1.1rem; color: #ffffff30 }
.rosette.won { color: #f4d060 }

#play { min-height: 46px; font-size: 1.05rem }

ul { display: grid; gap: 7px; margin: 0; padding: 0; font-size: 0.85rem; line-height: 1.35; color: var(--faint) }
li { display: grid; grid-template-columns: 22px 1fr; align-items: center; gap: 10px; margin: 0 }
i { width: 20px; height: 20px; border-radius: 50% }
.thin { border: 3px solid var(--mark) }
.beam { height: 10px; border-radius: 5px; background: #dd9a43; rotate: 35deg }
.tuft { background: #84b8ee; box-shadow: 0 0 8px #84b8ee }
.darn { height: 12px; border-radius: 0; background: repeating-linear-gradient(90deg, var(--stitch) 0 4px, transparent 4px 8px), linear-gradient(var(--wool) 0 0) center / 100% 6px no-repeat }
.join { border-radius: 0; background: var(--stitch); clip-path: polygon(50% 0, 100% 50%, 50% 100%, 0 50%) }

@media (max-width: 700px) and (orientation: portrait) {
  :global(.at-menu #stage) { left: 0; width: 100%; height: var(--demo-height) }
  .menu { inset: var(--demo-height) 0 0; width: auto; gap: 12px; padding: 14px 18px }
  h1 { margin-bottom: 6px; font-size: 1.5rem }
  h1 em { display: inline; font-size: inherit }
  p { font-size: 0.85rem }
  .mills { gap: 0 }
  .mills button { padding-block: 4px }
}

/* Where the menu has to scroll, the button that starts the game stays in sight. */
#play { position: sticky; bottom: 0 }
