.strip { fill: color-mix(in srgb, var(--tint) 55%, #2a1a14); opacity: 0.26 }
.stop, .rim { fill: var(--tint); stroke: #3a2923; stroke-width: 1.8 }
.bay-name { fill: color-mix(in srgb, var(--tint) 70%, #000); font-size: 18px; font-weight: 700; text-anchor: middle }

.rope, .twist { fill: none }
.rope { stroke: #4d3220; stroke-width: 4.6 }
.twist { stroke: #f0d39c; stroke-width: 2.4; stroke-dasharray: 9 3 }

.post { fill: #3d3a45 }
.wheel { fill: #e6b85c; stroke: #3a2923; stroke-width: 1.6 }
.spokes { stroke: #3a2923; stroke-width: 2 }

.handle { fill: none; stroke: #5d3c21; stroke-width: 3; stroke-linecap: round }
.wicker { fill: #dba55e; stroke: #3a2923; stroke-width: 1.8 }
.weave { fill: none; stroke: #96642c; stroke-width: 1.5 }
.tag { fill: color-mix(in srgb, var(--tint) 78%, #000) }
.pounds { fill: #fff; font-size: 21px; font-weight: 700; text-anchor: middle }
.pounds tspan { font-size: 12px }

/* A basket is drawn in front of its parcels, and lets presses through to them. */
.basket { pointer-events: none }

.forecast { pointer-events: none; stroke: color-mix(in srgb, var(--tint) 75%, #000); stroke-linecap: round; stroke-linejoin: round }
.outline { fill: #fffd; stroke-width: 2.5; stroke-dasharray: 6 5 }
.arrow { fill: none; stroke-width: 5 }

/* The picture is small on a phone, so the number takes the whole tag. */
@media (max-width: 36rem) {
  .pounds { font-size: 28px; translate: 0 3px }
  .pounds tspan { font-size: 0 }
  .tag { scale: 1 1.15; translate: 0 -2px }
}
