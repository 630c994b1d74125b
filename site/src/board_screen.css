.hero {
  display: grid;
  grid-template-columns: 3fr 2fr;
  align-items: center;
  gap: 2rem 3rem;
  padding: 2.5rem;
  border-radius: calc(var(--radius) * 2);
  background: linear-gradient(120deg, #12402f, #1d6b4f);
  color: #eef6f0;
}

.hero h1 { font-size: clamp(1.75rem, 4vw, 2.6rem); line-height: 1.1; color: #fff }
.eyebrow { color: var(--gold); font-size: .8rem; font-weight: 600; letter-spacing: .12em; text-transform: uppercase }
.hero dl { display: grid; grid-template-columns: auto 1fr; gap: 1.25rem 2rem; margin: 0 }
.hero dt { color: #cfe5d8; font-size: .85rem }
.hero dd { margin: 0; font: 600 1.5rem var(--font-heading) }
.hero .lead { grid-column: 1 / -1; padding-bottom: 1rem; border-bottom: 1px solid #fff3 }
.hero .lead dd { color: var(--gold); font-size: 3rem }

header { margin-top: 2rem }
h2 { font: 600 1.6rem var(--font-heading) }

.goods {
  display: grid;
  grid-template-columns: repeat(auto-fill, minmax(min(19rem, 100%), 1fr));
  gap: 1rem;
  padding: 0;
  list-style: none;
}

.goods > li { display: flex; flex-direction: column; gap: .75rem; overflow-wrap: anywhere }
.goods h3 { font: 600 1.3rem var(--font-heading) }
.rate { margin-top: .25rem }
.description { flex: 1 }

@media (max-width: 48rem) {
  .hero { grid-template-columns: 1fr; padding: 1.5rem }
}
