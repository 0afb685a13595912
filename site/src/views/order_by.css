.order-by:not(.notice) { padding: 0.9rem 1.25rem; border: 1px solid var(--border); border-radius: 16px; background: var(--card) }
p { margin: 0 }
