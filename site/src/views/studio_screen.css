.tiles { display: grid; grid-template-columns: repeat(auto-fill, minmax(13rem, 1fr)); gap: 0.6rem }
.tiles button { --swatch: 2.4rem; justify-content: start; padding: 0.6rem 0.8rem; border: 1px solid var(--border); border-radius: var(--radius) }
.tiles button:hover { background: var(--muted) }
.tiles small { display: block }

.columns { --gap: 1.25rem; align-items: stretch }
.trucks { display: flex; flex-wrap: wrap; justify-content: space-between; gap: 0.5rem 1rem }
.trucks div { display: block }
.trucks dd { margin: 0; font: 700 1.2rem var(--font-heading) }

.week { display: grid; grid-template-columns: repeat(7, 1fr); gap: 0.3rem }
.week span { padding-block: 0.7rem; border-radius: 8px; background: var(--muted); font-size: 0.9rem; text-align: center; color: var(--muted-foreground) }
.week .open { background: var(--selected); font-weight: 700; color: var(--primary-text) }
