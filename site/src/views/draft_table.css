/* The columns take the room that they need, and a heading wraps before a name is squeezed. */
.draft :global(table) { table-layout: auto; min-width: 0 }
.draft :global(th), .draft :global(th *) { white-space: normal }
.title { display: flex; flex-wrap: wrap; align-items: center; gap: 0 0.4rem; min-width: 6.5rem }
.guess { flex: none }
.aside { display: block; line-height: 1.2; white-space: normal }

.stepper { min-width: 7.5rem; display: flex; flex-wrap: wrap; align-items: center; gap: 0.3rem }
.stepper input { flex: none; width: 3.2rem; padding-inline: 0; font-weight: 700; text-align: center }
.stepper.none input { font-weight: 400; color: var(--muted-foreground) }
.stepper small { display: grid; flex: 1 1 5rem; justify-items: start; margin-left: 0.3rem; line-height: 1.2; text-align: start; white-space: normal }
.stepper .link { min-height: 0; font-size: inherit }

.show-sum { display: none }

/* Just before the rows become cards, the largest figures need the room between the columns. */
@media (768px < width < 820px) {
  .draft :global(:is(th, td):not(:first-child, :last-child)) { padding-inline: 0.4rem }
}

/* Where the rows become cards, each has two lines, and its sum goes below them on request. */
@media (max-width: 768px) {
  .draft :global(tbody tr:has(.stepper)) { display: grid; grid-template-columns: minmax(0, 1fr) auto; align-items: center; gap: 0.2rem 0.75rem }
  .draft :global(td.wrap) { grid-area: 1 / 1 / 2 / 2; min-width: 0 }
  .draft :global(td.short) { display: flex; grid-area: 1 / 2 / 2 / 3; align-items: baseline; gap: 0.4rem; padding: 0 }
  .draft :global(td.short::before) { content: "Short by"; position: static; width: auto; margin: 0 }
  .draft :global(td.cartons) { grid-area: 2 / 1 / 3 / 3; padding: 0 }
  .draft :global(td.cartons::before) { content: none }
  .draft :global(td.sum) { grid-column: 1 / 3 }
  .draft :global(tr:has(.show-sum[aria-expanded="false"]) td.sum) { display: none }
  .draft :global(tr:has(.show-sum[aria-expanded="false"]) .name) { overflow: hidden; text-overflow: ellipsis; white-space: nowrap }
  .title { flex-wrap: nowrap; min-width: 0 }
  .amount { display: flex; align-items: center }
  .stepper { flex: 1; flex-wrap: nowrap }
  .stepper small, .stepper .link { white-space: nowrap }
  .show-sum { display: inline-flex; gap: 0.1rem; padding-inline: 0.3rem }
}
