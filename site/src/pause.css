/* The pause dialog takes the place of the buttons, so that the mill and its mark stay in sight. */
dialog.paused { inset: auto 12px 12px auto; display: grid; gap: 8px; width: var(--panel-width); min-width: 0; max-width: none; margin: 0; padding: 10px }
dialog.paused::backdrop { background: #0003 }
dialog.paused h2 { margin: 0; font-size: 1.2rem; text-align: center }
dialog.paused footer { display: grid; justify-content: stretch; gap: 6px; margin: 0 }
dialog.paused button { padding-inline: 4px }

/* The stacked layout. 39/25 must agree with app.css, which explains it. */
@media (max-aspect-ratio: 39/25) {
  dialog.paused { inset: auto 0 0; gap: 4px; width: min(420px, 100vw); margin-inline: auto; padding: 4px 8px 6px }
  dialog.paused footer { grid-template-columns: repeat(3, 1fr) }
}
