.estimate { --gap: 1.25rem }
dl, dd { margin: 0 }

.headline { display: flex; flex-wrap: wrap; gap: .5rem clamp(1.25rem, 4vw, 3rem) }
.headline dt { color: var(--muted-foreground); font-size: .85rem }
.headline dd { font: 600 clamp(1.4rem, 4vw, 2rem) var(--font-heading) }
.gain { color: var(--primary-text) }

.working { display: block }
.working > div { display: flex; justify-content: space-between; gap: 1rem; padding-block: .5rem; border-top: 1px solid var(--border) }
.working dt { display: flex; flex-wrap: wrap; align-items: baseline; gap: 0 .5rem; color: inherit; font: inherit }
.working dd { font-variant-numeric: tabular-nums; white-space: nowrap }
.working > div:last-child { padding-bottom: 0; border-top: 2px solid var(--foreground); font-weight: 700 }
