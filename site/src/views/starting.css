.example { display: flex; flex-wrap: wrap; align-items: center; justify-content: space-between; gap: 0.4rem 1rem; padding: 0.5rem 0.6rem 0.5rem 1rem; border: 1px dashed var(--input); border-radius: 12px; font-size: 0.92rem }
.example p { margin: 0 }
