.chart { display: flex; gap: 4px; margin: 0; padding: 0; list-style: none; overflow-x: auto }

.chart li {
  flex: 1 0 0;
  display: grid;
  align-content: start;
  gap: 2px;
  margin: 0;
  color: var(--muted-foreground);
  font-size: .75rem;
  text-align: center;
}

.bar { display: flex; flex-direction: column-reverse; height: 9rem; border-radius: 4px; overflow: hidden }
.strip .bar { height: 2.5rem }

.bar { background: color-mix(in srgb, var(--primary) 13%, var(--card)) }
.own { background: var(--primary) }
