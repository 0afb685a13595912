.runway { --names: 15.5rem; --dates: 7rem; position: relative; padding-block: 2.5rem 1.5rem }
.backdrop { position: absolute; inset: 0 var(--dates) 0 var(--names); pointer-events: none }

.marker { position: absolute; inset-block: 2.4rem 1.25rem; z-index: 1; border-left: 1.5px dashed var(--input); transition: left 0.2s }
.marker span { position: absolute; bottom: 100%; translate: -50% -0.2rem; font-size: 0.78rem; line-height: 1.25; text-align: center; white-space: nowrap; color: var(--muted-foreground) }
.marker b { display: block; color: var(--foreground) }

.period { position: absolute; inset-block: 2.4rem 1.25rem; background: var(--workshop); transition: left 0.2s, width 0.2s }
.period.closed { background: var(--closure) }
.period small { position: absolute; top: 100%; left: 50%; translate: -50%; font-size: 0.72rem; color: var(--muted-foreground) }

.group { --tone: var(--muted-foreground); position: relative }
.group + .group { margin-top: 0.9rem }
.group:is([data-risk="empty"], [data-risk="before_next_truck"]) { --tone: var(--destructive) }
.group[data-risk="before_truck_after"] { --tone: var(--warning) }
.group[data-risk="covered"] { --tone: var(--success) }
h3 { margin: 0; padding-bottom: 0.25rem; border-bottom: 1px solid var(--border); font: 600 0.82rem var(--font-sans); color: var(--tone) }

ul { margin: 0; padding: 0; list-style: none }
li { display: grid; grid-template-columns: var(--names) 1fr var(--dates); align-items: center; margin: 0; padding-block: 0.3rem }
.supply { --swatch: 2.1rem; padding-right: 0.5rem; line-height: 1.25 }
.facts { display: block; color: var(--muted-foreground) }
.when { font-size: 0.88rem; font-weight: 600; text-align: end; white-space: nowrap; color: var(--tone) }

.track { position: relative; height: 1.2rem }
.stroke {
  position: absolute;
  height: 100%;
  border-radius: 3px 14px 9px 3px / 3px 9px 12px 3px;
  background: repeating-linear-gradient(179.6deg, #fff0 0 3px, #ffffff1f 4px, #fff0 5px 7px), currentColor;
  box-shadow: inset 0 0 0 1px var(--paint-edge);
  transition: left 0.2s, width 0.2s;
  print-color-adjust: exact;
}
.stroke.ordered { background: repeating-linear-gradient(120deg, currentColor 0 4px, var(--paint-edge) 4px 5px, #fff0 5px 9px) }

.legend, .legend span { display: flex; align-items: center; gap: 0.5rem; font-size: 0.82rem }
.legend { gap: 1.25rem }
.legend .stroke { position: static; width: 2rem; height: 0.8rem }

@media (max-width: 720px) {
  .runway { --names: 0rem; --dates: 0rem; margin-top: 1.75rem }
  li { grid-template-columns: 1fr auto; row-gap: 0.3rem; padding-block: 0.45rem }
  .track { grid-area: 2 / 1 / 3 / 3; height: 0.8rem }
  .marker { z-index: 0; border-color: var(--border) }
  .marker span { width: min-content; font-size: 0.68rem }
  .marker b { white-space: normal }
}
