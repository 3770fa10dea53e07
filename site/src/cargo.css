.parcel { cursor: not-allowed; -webkit-tap-highlight-color: transparent }
.parcel.ready { cursor: pointer }
.reach { fill: transparent }
.halo { fill: #ffe98f; stroke: #fffbe6; stroke-width: 2; opacity: 0; transition: opacity 0.2s; pointer-events: none }
.ready .halo { opacity: 0.92 }
.ready:hover .halo { fill: #fffbe6; opacity: 1 }
.singled-out .halo { fill: #ffd23e; stroke: #3a2923; stroke-width: 3; opacity: 1 }
.weight-tag { fill: #33262a; stroke: #fff; stroke-width: 1.6; stroke-linejoin: round }
.weight { fill: #fff; font-size: 17px; font-weight: 700; text-anchor: middle }
.weight tspan { font-size: 13px }
.pointer { pointer-events: none; fill: #ffd23e; stroke: #3a2923; stroke-width: 2.5; stroke-linejoin: round }

.lamplight { fill: #ffd98a }
.happy .lamplight { fill: #ffeeb8 }
.features { fill: none; stroke: #2b1d1a; stroke-width: 2; stroke-linecap: round }
.bubble { fill: #fff; stroke: #3a2923; stroke-width: 1.4; stroke-dasharray: 4 3 }
.heart { fill: #e8405a }

@media (prefers-reduced-motion: no-preference) {
  .body { transition: scale 0.15s }
  .ready:hover .body { scale: 1.12 }
  .ready .halo { transform-origin: 0 -20px; animation: breathe 1.1s ease-in-out infinite alternate }
  .pointer { animation: drift 0.35s ease-in-out infinite alternate }
  .wish, .heart { animation: drift 1.8s ease-in-out infinite alternate }
}

@keyframes breathe { to { scale: 0.9 } }
@keyframes drift { to { translate: 0 -3px } }
