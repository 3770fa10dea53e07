.stars { display: inline-flex; gap: 0.1em; font-size: var(--star-size, 1rem); color: var(--muted-foreground) }
.stars :global(svg) { display: block; width: 1em; height: 1em; stroke-width: 1.5; opacity: 0.5 }
.earned :global(svg) { fill: #f7b928; stroke: #b57a06; opacity: 1 }
