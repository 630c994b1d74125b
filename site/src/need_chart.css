.chart { display: flex; gap: 4px; margin: 0; padding: 0; list-style: none; overflow-x: auto }

.chart li {
  flex: 1 0 0;
  display: grid;
  align-content: start;
  gap: 2px;
  margin: 0;
  color: var(--muted-foreground);
  font-size: .75rem;
  text-align: center;
}

/* An outline outside the bar would be cut off by the box that scrolls. */
.chart li:focus-visible { outline-offset: -2px; outline-color: var(--foreground) }

.bar { display: flex; flex-direction: column-reverse; border-radius: 4px; overflow: hidden }
.strip .bar { height: 2.5rem }
.track { display: grid; align-items: end; height: 9rem }
.gift-chart li { min-width: 2.3em }
.gift-chart b { height: 1lh; color: var(--foreground) }

.bar, .to-buy { background: color-mix(in srgb, var(--primary-text) 17%, var(--card)) }
.own { background: var(--primary) }
.others { background: #d9b45b }
.late { background: repeating-linear-gradient(135deg, var(--border) 0 2px, transparent 2px 6px) }

figure { display: grid; gap: .5rem; margin: 0; print-color-adjust: exact }
figcaption { display: flex; flex-wrap: wrap; gap: .25rem 1rem; font-size: .8rem }
figcaption i { display: inline-block; width: .8em; height: .8em; margin-inline-end: .4em; border-radius: 2px }

@media (max-width: 30rem) {
  .chart { gap: 2px }
  .chart li { font-size: .65rem }
}
