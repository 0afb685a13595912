.chart { position: relative; height: 15rem; margin: 2rem 0.5rem 2.5rem 2.25rem }
.chart > * { position: absolute }
.chart small { position: absolute; font-size: 0.78rem; color: var(--muted-foreground) }

svg { inset: 0; width: 100%; height: 100%; overflow: visible }
polygon { fill: currentColor; opacity: 0.8 }
polygon.ahead { opacity: 0.28 }
polyline { fill: none; stroke: var(--foreground); stroke-width: 1.5; stroke-linejoin: round; vector-effect: non-scaling-stroke }
polyline.ahead { stroke-dasharray: 4 4 }

.level { inset-inline: 0; border-top: 1px solid var(--border) }
.level small { right: calc(100% + 0.7rem); translate: 0 -50% }
.month { top: calc(100% + 0.3rem); padding-left: 0.25rem; border-left: 1px solid var(--input) }
.today { inset-block: 0; border-left: 1.5px solid var(--input) }
.today small { bottom: 100%; translate: -50%; font-weight: 600 }

.dot { width: 11px; height: 11px; border: 2px solid var(--foreground); border-radius: 50%; background: var(--card) }
.chart .dot { translate: -50% -50% }
.dot.bare { border-color: var(--destructive); border-radius: 2px; background: var(--destructive) }
.dot.queried { border-radius: 2px; background: var(--warning-mark); rotate: 45deg }
.dash { width: 1.5rem; border-top: 2px dashed var(--foreground) }

.legend, .legend span { display: flex; flex-wrap: wrap; align-items: center; gap: 0.4rem; font-size: 0.82rem }
.legend { column-gap: 1.25rem }
