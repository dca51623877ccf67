.gauges { display: grid; gap: 14px }

.gauge {
  --tint: #f6ecd6;
  display: grid;
  grid-template-columns: 1fr auto;
  align-items: baseline;
  gap: 4px;
  font-variant-numeric: tabular-nums;
}
#spin { --tint: #4fc7bd }
#fleece { --tint: #f4d060 }
.gauges .gauge.alarm:is(#pull, #spin, #fleece) { --tint: #ff9a5c }

h2, dt { margin: 0; font: 600 0.72rem var(--font-sans); letter-spacing: 0.08em; text-transform: uppercase; color: var(--faint) }
b { font-size: 1.15rem; line-height: 1.1; color: var(--tint) }
small { grid-column: 1 / -1; font-size: 0.75rem; line-height: 1.2; color: var(--faint) }

.bar { grid-column: 1 / -1; position: relative; height: 10px; border-radius: 5px; overflow: hidden; background: #ffffff1c }
.bar > div { position: absolute; inset-block: 0 }
.fill { background: var(--tint) }
.notch { width: 2px; background: var(--ink) }
.beyond { right: 0; border-left: 3px solid var(--mark); background: repeating-linear-gradient(135deg, #ff4d6d80 0 3px, transparent 3px 6px) }

.progress { display: grid; gap: 6px; margin: 0; font-variant-numeric: tabular-nums }
.progress > div { display: flex; justify-content: space-between; align-items: baseline; gap: 6px }
dd { margin: 0; font-weight: 600; white-space: nowrap }

/* The stacked layout. 39/25 must agree with app.css, which explains it. */
@media (max-aspect-ratio: 39/25) {
  .gauges { grid-template-columns: repeat(3, minmax(0, 1fr)); align-items: start; gap: 12px }
  .progress { display: flex; flex: 1; gap: 0; font-size: 0.85rem; line-height: 1.2 }
  .progress > div { display: block; flex: 0 1 3.375rem; padding-right: 5px }
  b { font-size: 1rem }
  small { font-size: 0.68rem }
}

@media (max-height: 480px) {
  .gauges { gap: 7px }
  .progress { gap: 0 }
}
