.trial { display: grid; grid-template-columns: minmax(0, 1fr); gap: 0.625rem; padding-top: 0.875rem; border-top: 1px solid var(--border) }
.trial p { font-size: 0.8125rem }

.against, .save { display: grid; align-items: center; gap: 0.5rem }
.against { grid-template-columns: auto minmax(0, 1fr) }
.against h2 { font-size: 1.0625rem }
.against select { width: 100% }
.save { grid-template-columns: minmax(0, 1fr) auto }

.verdict { display: flex; flex-wrap: wrap; align-content: start; gap: 0.375rem; min-height: 5.5rem }
.verdict p { flex-basis: 100% }
.verdict button { max-width: 100%; overflow: hidden }
.verdict :global(.badge) { font-size: 0.875rem; font-weight: 600 }
