svg { display: block; width: 100% }
.art { stroke: #3a2923; stroke-width: 1.6; stroke-linecap: round; stroke-linejoin: round }
.ink { fill: #3a2923; stroke: none }

@media (prefers-reduced-motion: no-preference) {
  .tail { transform-origin: 9px -7px; animation: wag 0.35s ease-in-out infinite alternate }
}

@keyframes wag { to { rotate: 20deg } }
