.tiles { display: grid; grid-template-columns: repeat(auto-fill, minmax(13rem, 1fr)); gap: 0.6rem }
.tiles button { --swatch: 2.4rem; justify-content: start; padding: 0.6rem 0.8rem; border: 1px solid var(--border); border-radius: var(--radius) }
.tiles button:hover { background: var(--muted) }
.tiles small { display: block }
