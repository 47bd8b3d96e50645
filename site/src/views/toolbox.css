.materials { display: grid; grid-template-columns: repeat(10, 1fr); gap: 0.125rem }
.materials button { display: grid; grid-template-columns: 1fr; gap: 0.2rem; padding: 0.3rem; border-radius: 8px; font-size: 0.75rem; text-align: center; white-space: nowrap }
.materials button:hover { background: var(--muted) }
.materials button[aria-pressed=true] { background: var(--card); box-shadow: inset 0 0 0 2px var(--primary); font-weight: 600 }

.tools { display: flex; flex-wrap: wrap; align-items: center; gap: 0.25rem 0.875rem }
.hint, .brush-width { font-size: 0.8125rem; color: var(--muted-foreground) }
.brush-width { display: flex; align-items: center; gap: 0.5rem; white-space: nowrap }
.brush-width input { width: 7rem }
.history { display: flex; margin-inline-start: auto }

@media (max-width: 52rem) {
  .materials { grid-template-columns: repeat(5, 1fr) }
  .tools { column-gap: 0 }
  .hint { display: none }
  .brush-width { order: 1; flex-basis: 100% }
  .history button { padding-inline: 0.5rem }
}
