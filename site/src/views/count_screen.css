.shelves { display: grid; grid-template-columns: repeat(auto-fill, minmax(min(10.2rem, 50%), 1fr)); row-gap: 1.6rem; margin-bottom: 0; padding: 0; list-style: none }
li { margin: 0; text-align: center }

/* The bays have no gap between them, so their planks join into one shelf. */
.plank { --swatch: 4.6rem; position: relative; display: flex; justify-content: center; border-bottom: 1.5rem solid var(--timber); box-shadow: 0 3px 0 #0002 }
.tag { position: absolute; top: 100%; display: grid; align-items: center; height: 1.5rem }
.badge { min-height: 0; padding-block: 0; border-radius: 2px; font-size: 0.75rem; line-height: 1.4 }

li label { gap: 0.3rem; margin: 0.7rem 0.7rem 0.3rem; overflow-wrap: anywhere }
li input { width: 100%; min-width: 0; font-size: 1.1rem; font-weight: 600; text-align: center }
.input:has(:disabled) { opacity: 0.5 }
.last { display: block; padding-inline: 0.5rem; color: var(--muted-foreground) }
