.landscape { position: absolute; inset: auto 0 0; z-index: -1; width: 100%; height: min(100%, 17.5rem) }
.landscape * { transition: fill 0.6s, opacity 0.6s, translate 0.9s }

.sun { fill: light-dark(#fff6dc, #f3e6c8) }
.far { fill: light-dark(#c793a0, #4d3b5c) }
.near { fill: light-dark(#b4573a, #633028) }
.ground { fill: light-dark(#d0703a, #7a3e22) }
.creek { fill: light-dark(#ecc08a, #a07850) }
.leaves { fill: light-dark(#7d8f5a, #55643f) }

.strata, .road, .spinifex, .trunk, .rain { fill: none; stroke-linecap: round; stroke-linejoin: round }
.strata { stroke: #ffffff2e; stroke-width: 3 }
.road { stroke: light-dark(#e59a5c, #975a32); stroke-width: 13 }
.spinifex { stroke: light-dark(#e9d17c, #a9964f); stroke-width: 1.6 }
.trunk { stroke: #fbf6ec; stroke-width: 4 }

.raining .sun { opacity: 0 }
.raining .far { fill: light-dark(#8f8fa6, #383c52) }
.raining .creek { fill: #4f8fb0 }
.rain { stroke: #ffffffa6; stroke-width: 1.5; stroke-dasharray: 12 38; animation: fall 0.25s linear infinite }

/* Each drop falls to where the next one was, so the loop has no seam. */
@keyframes fall { to { transform: translate(-10px, 49px) } }

@media (max-width: 860px) {
  .landscape { height: 42vw }
}
