@import "stet/look";

@palette { color: #a8431f; gray: warm }

:root {
  --font-heading: "Iowan Old Style", "Palatino Linotype", Palatino, Georgia, "Liberation Serif", serif;
  --font-size: 15px;
  --radius: 10px;
  --paper: light-dark(#faf4ea, #191512);
  --paint-edge: light-dark(#3a241540, #ffffff4d);
  --workshop: light-dark(#f6b73c2e, #f6b73c1f);
  --closure: light-dark(#6b625a1c, #ffffff12);
  --sky: light-dark(#fde9c8, #1f2038);
  --sky-text: light-dark(#7c2f13, #f3c9a2);
  --horizon: light-dark(#f7c596, #52323a);
  --overcast: light-dark(#c9cfd8, #232b36);
  --timber: light-dark(#b98552, #6e4b2b);
}

body, .shell { background: var(--paper) }
main.flow { max-width: 70rem }
main.flow > * + * { margin-top: 1.25rem }
h1 { font-size: clamp(1.7rem, 4vw, 2.2rem) }
h2 { font: 700 1.45rem var(--font-heading) }
.brand { font: 700 1.25rem var(--font-heading); color: var(--primary-text) }

.panel { padding: clamp(0.9rem, 2.5vw, 1.5rem); border: 1px solid var(--border); border-radius: 16px; background: var(--card) }
.panel :is(tr, th) { --row-background: var(--card) }
.panel > header:last-child { margin-bottom: 0 }

/* Something that's waiting for an answer. */
.notice { display: flex; flex-wrap: wrap; align-items: center; gap: 0.75rem 1.5rem; padding: 0.9rem 1.25rem; border: 1px solid var(--warning-mark); border-radius: 16px; background: var(--warning-soft) }
.notice > :first-child { flex: 1 1 20rem; margin: 0 }
.notice .row button { border: 1px solid var(--border); background: var(--card) }

.input .unit { padding-right: 0.5rem; white-space: nowrap; color: var(--muted-foreground) }

/* A supply's picture, with its name beside it. */
.supply { display: flex; align-items: center; gap: 0.6rem; min-width: 0 }
.supply .name { font-weight: 600; color: inherit; text-decoration: none; overflow-wrap: anywhere }
.supply a.name:hover { text-decoration: underline }

dialog.entry-form { width: 37rem; padding-bottom: 0; scroll-padding-bottom: 6rem }
.entry-form footer { position: sticky; bottom: 0; align-items: center; margin: 0; padding-block: 1rem; border-top: 1px solid var(--border); background: var(--popover) }
.entry-form footer p { flex: 1 1 14rem; margin: 0 }
.pair { display: grid; grid-template-columns: repeat(auto-fit, minmax(11rem, 1fr)); align-items: start; gap: 1rem }

/* The supplies in a delivery's or an order's form. */
.goods { margin: 0; padding: 0; list-style: none }
.goods li { display: grid; grid-template-columns: 1fr 8.5rem 10.5rem; align-items: center; gap: 0.2rem 0.8rem; margin: 0; padding-block: 0.25rem }
.goods .input input { width: 100%; min-width: 0 }
.goods label { font-size: 0.88rem }
.goods .ticks { display: grid; gap: 0.2rem }

@media (max-width: 560px) {
  .goods li { grid-template-columns: 1fr 9.5rem }
  .goods li > :nth-child(3) { grid-column: 2 }
}

@media (prefers-reduced-motion: reduce) {
  * { transition: none !important; animation: none !important }
}
