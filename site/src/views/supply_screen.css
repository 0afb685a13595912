h1 { --swatch: 3rem }
.stats dd { font: 700 1.5rem var(--font-heading) }
.stats > div { padding-top: 0; border-top: 0 }
