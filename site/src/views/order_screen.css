/* The three dates are stops along a road, whose last leg is the cushion. */
.plan { display: grid; grid-template-columns: 1fr 1fr auto; list-style: none }
.plan li { position: relative; margin: 0.4rem 0 0; padding: 0.9rem 0.75rem 0 0; border-top: 4px solid var(--primary); color: var(--muted-foreground) }
.plan li:nth-child(2) { border-top-style: dotted }
.plan li:last-child { border-color: transparent }
.plan li::before { content: ""; position: absolute; top: -11px; left: 0; box-sizing: border-box; width: 18px; height: 18px; border: 4px solid var(--primary); border-radius: 50%; background: var(--card) }
.plan b { display: block; font: 700 1.25rem var(--font-heading); margin-bottom: 0.25rem; color: var(--foreground) }

.message { white-space: pre-wrap }

@media (max-width: 620px) {
  .plan { grid-template-columns: 1fr }
  .plan li { margin: 0 0 0 0.4rem; padding: 0 0 0.9rem 1.2rem; border-top: 0; border-left: 4px solid var(--primary) }
  .plan li:nth-child(2) { border-left-style: dotted }
  .plan li:last-child { padding-bottom: 0 }
  .plan li::before { top: 0; left: -11px }
}
