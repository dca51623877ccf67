h2, p, figure, dl, dd, ol, li { margin: 0 }
p { color: var(--faint); font-size: 0.92rem; line-height: 1.35 }

figure { border-radius: 12px; overflow: hidden; background: #171020 }
canvas { display: block; width: 100%; height: auto }

dl { display: flex; flex-wrap: wrap; justify-content: space-between; gap: 6px 18px }
dt { font-size: 0.75rem; color: var(--faint) }
dd { font: 400 1.25rem/1.2 var(--font-heading) }

ol { display: flex; flex-wrap: wrap; gap: 4px 16px; padding: 0; font-size: 0.82rem }
li { display: flex; align-items: center; gap: 6px }
li b { min-width: 18px; border-radius: 9px; font-size: 0.7rem; line-height: 18px; text-align: center; color: var(--ink); background: #fff3d0 }
#joins b { flex: none; width: 22px; line-height: 22px; border-radius: 0; background: var(--stitch); clip-path: polygon(50% 0, 100% 50%, 50% 100%, 0 50%) }

.heading { display: flex; flex-wrap: wrap; align-items: center; justify-content: space-between; gap: 8px }

/* Here style.css gives the dialog two columns. */
@media (max-height: 560px) and (orientation: landscape) {
  figure { grid-area: 1 / 1 / span 2; align-self: start }
  .heading { align-self: end }
  p { align-self: start; font-size: 0.85rem; line-height: 1.25 }
  dl, ol { grid-column: 1 / -1 }
}
