h1 { --swatch: 3rem }
.stats dd { font: 700 1.5rem var(--font-heading) }
