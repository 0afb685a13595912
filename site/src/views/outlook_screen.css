.rain-slider { display: flex; flex-wrap: wrap; align-items: center; gap: 0.25rem 0.75rem; font-size: 0.9rem }
.rain-slider label { display: flex; align-items: center; gap: 0.4rem }
.rain-slider input { width: 11rem }
.rain-slider output { min-width: 5.5rem; color: var(--muted-foreground) }
