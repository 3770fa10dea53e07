.sun { fill: var(--sun) }
.clouds { fill: #fff; opacity: var(--cloud-opacity) }
.block path { fill: var(--town) }
.far-window { fill: var(--far-window) }
.pavement { fill: var(--pavement) }
.curb { stroke: #0003; stroke-width: 4 }

.wall { fill: var(--wall) }
.mortar { fill: none; stroke: #4a2410; stroke-opacity: 0.08 }
.trim { fill: #fbf1de }
.sill { fill: color-mix(in srgb, var(--tint) 80%, #fff) }
.course { fill: #fbf1de; opacity: 0.4 }
.shade { fill: #3a1d10; opacity: 0.16 }
.glass { fill: var(--glass); transition: fill 0.8s }
.curtain { fill: #fff; opacity: 0.2 }
.gleam { fill: none; stroke: #fff; stroke-width: 3; stroke-linecap: round; opacity: 0.14 }

.half { fill: var(--tint); stroke: #3a2923; stroke-width: 2; stroke-linejoin: round }
.chevrons { fill: none; stroke: #fff; stroke-width: 2.5; stroke-linecap: round }

.plaque { fill: #24466e; stroke: #fbf1de; stroke-width: 2.5 }
.floor-number, .sign { fill: #fff; font-size: 23px; font-weight: 700; text-anchor: middle }
.sign { font-family: var(--font-heading); font-size: 25px }

.scrap { fill: var(--tint); opacity: 0; pointer-events: none }

@media (prefers-reduced-motion: no-preference) {
  .scrap { animation: flutter ease-in }
}

@keyframes flutter {
  0%, 85% { opacity: 1 }
  to { translate: 40px 760px; rotate: 900deg }
}
