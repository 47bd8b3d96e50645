/* The tint is faint, so that the temperatures show through. */
.sealed-cells { fill: var(--sealed); fill-opacity: 0.15 }
.sealed-edge { fill: none; stroke: var(--sealed); stroke-width: 0.35; stroke-linecap: square; filter: drop-shadow(0 0 0.15px #000) }

.sealed-note { display: flex; align-items: baseline; gap: 0.5rem; margin: 0.25rem 0 0; color: var(--foreground); font-size: 0.8125rem }
.sealed-note i { flex: none; width: 0.75rem; height: 0.75rem; border: 2px solid var(--sealed) }
