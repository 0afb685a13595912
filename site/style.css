@import "stet/look";

@palette { color: #a8431f; gray: warm }

:root {
  --font-heading: "Iowan Old Style", "Palatino Linotype", Palatino, Georgia, "Liberation Serif", serif;
  --font-size: 15px;
  --radius: 10px;
  --paper: light-dark(#faf4ea, #191512);
  --paint-edge: light-dark(#3a241540, #ffffff4d);
  --workshop: light-dark(#f6b73c2e, #f6b73c1f);
  --closure: light-dark(#6b625a1c, #ffffff12);
  --sky: light-dark(#fde9c8, #1f2038);
  --sky-text: light-dark(#7c2f13, #f3c9a2);
  --horizon: light-dark(#f7c596, #52323a);
  --overcast: light-dark(#c9cfd8, #232b36);
  --timber: light-dark(#b98552, #6e4b2b);
}

body, .shell { background: var(--paper) }
main.flow { max-width: 70rem }
h1 { font-size: clamp(1.7rem, 4vw, 2.2rem) }
h2 { font: 700 1.45rem var(--font-heading) }
.brand { font: 700 1.25rem var(--font-heading); color: var(--primary-text) }

.panel { padding: clamp(0.9rem, 2.5vw, 1.5rem); border: 1px solid var(--border); border-radius: 16px; background: var(--card) }

.input .unit { padding-right: 0.5rem; white-space: nowrap; color: var(--muted-foreground) }

/* A supply's picture, with its name beside it. */
.supply { display: flex; align-items: center; gap: 0.6rem; min-width: 0 }
.supply .name { font-weight: 600; color: inherit; text-decoration: none; overflow-wrap: anywhere }
.supply a.name:hover { text-decoration: underline }

@media (prefers-reduced-motion: reduce) {
  * { transition: none !important; animation: none !important }
}
