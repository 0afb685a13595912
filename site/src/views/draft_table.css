.stepper { display: flex; align-items: center; gap: 0.3rem }
.stepper input { flex: none; width: 3.2rem; padding-inline: 0; font-weight: 700; text-align: center }
.stepper.none input { font-weight: 400; color: var(--muted-foreground) }
.stepper small { display: grid; justify-items: start; min-width: 5rem; margin-left: 0.3rem; line-height: 1.2 }
.stepper .link { min-height: 0; font-size: inherit }
