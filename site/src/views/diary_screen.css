.changes { display: flex; justify-content: end; gap: 0.25rem }
.changes button { margin: 0 }
