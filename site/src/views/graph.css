.graph { display: grid; grid-template-columns: auto minmax(0, 1fr); gap: 0.375rem 0.5rem; margin: 0.375rem 0 0; font-size: 0.75rem; color: var(--muted-foreground) }
figcaption { grid-column: 1 / -1; display: flex; flex-wrap: wrap; align-items: baseline; gap: 0 0.875rem; margin: 0; font-size: inherit }
h2 { font-size: 1.0625rem; color: var(--foreground) }
.length { margin-inline-end: auto }
.axis { display: grid; align-content: space-between; text-align: end }

.now { --ink: var(--primary-text) }
.before, .pointed { --ink: var(--muted-foreground) }
.mold { --ink: color-mix(in srgb, var(--mold) 24%, transparent) }
.dew { --ink: color-mix(in srgb, var(--damp) 34%, transparent) }

.legend { overflow-wrap: anywhere }
.legend::before { content: ""; display: inline-block; width: 1rem; margin-inline-end: 0.3rem; vertical-align: middle; border-top: 0.625rem solid var(--ink) }
.legend.now::before { border-top-width: 3px }
.legend.before::before { border-top: 2px dashed var(--ink) }

svg { width: 100%; height: 6rem; border-radius: 6px; background: var(--card); box-shadow: 0 0 0 1px var(--border) }
rect { fill: var(--ink) }
path { fill: none; stroke: var(--ink); stroke-linejoin: round; vector-effect: non-scaling-stroke }
path.now { stroke-width: 2.5 }
path.before { stroke-width: 1.5; stroke-dasharray: 5 4 }
