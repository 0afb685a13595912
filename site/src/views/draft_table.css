/* The columns take the room that they need, and a heading wraps before a name is squeezed. */
.draft :global(table) { table-layout: auto; min-width: 0 }
.draft :global(th), .draft :global(th *) { white-space: normal }
.supply .name { min-width: 6.5rem }
.aside { display: block; line-height: 1.2; white-space: normal }

.stepper { min-width: 7.5rem; display: flex; flex-wrap: wrap; align-items: center; gap: 0.3rem }
.stepper input { flex: none; width: 3.2rem; padding-inline: 0; font-weight: 700; text-align: center }
.stepper.none input { font-weight: 400; color: var(--muted-foreground) }
.stepper small { display: grid; flex: 1 1 5rem; justify-items: start; margin-left: 0.3rem; line-height: 1.2; text-align: start; white-space: normal }
.stepper .link { min-height: 0; font-size: inherit }
