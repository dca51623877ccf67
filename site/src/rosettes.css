ul { display: flex; flex-wrap: wrap; gap: 6px; margin: 0; padding: 0; font-size: 0.8rem }
li { display: flex; align-items: center; margin: 0; gap: 4px; padding: 3px 9px; border: 1px solid #ffffff2a; border-radius: 14px; color: var(--faint) }
li.won { border-color: #f4d060; color: #f4d060 }
