.street { width: min(54rem, calc(100vw - 1.5rem)); max-width: none; padding-top: 0; scroll-padding-top: 3.5rem }

/* This stays at the top while the houses scroll under it, so Close is always in view. */
.bar { position: sticky; top: 0; z-index: 1; display: flex; align-items: center; justify-content: space-between; margin-bottom: 0.75rem; padding-block: 0.5rem; border-bottom: 1px solid var(--border); background: inherit; font-weight: 600 }

header { display: flex; align-items: center; justify-content: space-between; gap: 1rem }
h2, p { margin: 0 }
h2 { font-size: 1.4rem }
.total { color: var(--muted-foreground) }

nav { display: grid; grid-template-columns: repeat(auto-fill, minmax(min(6.9rem, 30%), 1fr)); gap: 0.5rem; margin-block: 0.75rem }
nav a { display: grid; grid-template-rows: auto 1fr auto; justify-items: center; gap: 0.3rem; padding: 0.6rem; border: 2px solid transparent; border-radius: var(--radius); color: inherit; text-align: center; text-decoration: none }
nav a:hover { background: var(--muted) }
nav a[aria-current] { border-color: var(--primary) }
b { font-size: 0.85rem; line-height: 1.2 }

svg { width: 100% }
.wall { fill: var(--wall) }
.cornice { fill: #7a5a48 }
.pane { fill: #51657f }
.lit .pane { fill: #fff0a8 }
.line { stroke: #4d3220 }
.hamper { fill: var(--tint); stroke: #3a2923; stroke-width: 0.7 }

.beyond { display: flex; flex-wrap: wrap; align-items: center; gap: 0.5rem; padding-top: 0.9rem; border-top: 1px solid var(--border) }
.beyond p { flex: 1 1 16rem; color: var(--muted-foreground) }

.lane { margin-top: 0.9rem; padding-top: 0.9rem; border-top: 1px solid var(--border) }
.lane > p { margin-top: 0.25rem; color: var(--muted-foreground) }
