.swatch { width: var(--swatch, 1.75rem); height: var(--swatch, 1.75rem); flex: none }
.body, .band { stroke: var(--paint-edge); stroke-width: 0.8; stroke-linejoin: round }
.body { fill: currentColor }
.band { fill: #fbf6ec }
.dab { fill: none; stroke: currentColor; stroke-width: 2.6; stroke-linecap: round }
