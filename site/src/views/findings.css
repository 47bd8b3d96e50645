.findings { display: grid; gap: 0.75rem; font-variant-numeric: tabular-nums }
.findings :global(.note-line) { margin-block: -0.375rem }
dl, dd { margin: 0 }

.headline {
  --tone: #d9901a;
  padding: 0.75rem 0.875rem;
  border-radius: 8px;
  background: color-mix(in srgb, var(--tone) 15%, var(--background));
}
.headline.is-damp { --tone: var(--damp) }
.headline.is-moldy { --tone: var(--mold) }
.headline h2 { display: flex; align-items: center; gap: 0.5rem; font-size: 1.25rem }
.headline :global(svg) { color: var(--tone) }
.headline p { margin-top: 0.125rem; font-size: 0.75rem }

.figures { display: grid; grid-template-columns: 1fr 1fr }
.figures div { display: block }
.figures dt { color: var(--muted-foreground) }
.figures dd { font: 600 1.875rem/1.15 var(--font-heading) }

.counts { display: block; font-size: 0.8125rem }
.counts div { display: flex; justify-content: space-between; gap: 0.5rem; padding-block: 0.3rem; border-top: 1px solid var(--border) }
.counts dt { display: flex; align-items: center; gap: 0.5rem; color: inherit }
.counts dd { font-weight: 600; white-space: nowrap }

.key { flex: none; width: 0.75rem; height: 0.75rem; border-radius: 3px }
.key.damp { background: var(--damp) }
.key.mold { background: var(--mold); border-radius: 50%; scale: 0.75 }
.key.heat { height: 2px; background: var(--primary) }

.books { display: grid; font-size: 0.75rem; color: var(--muted-foreground) }
.books .status { font-weight: 600; color: var(--foreground) }

@media (max-width: 40rem) {
  .findings :is(.headline, .alert.warning), .findings :global(.caution) { display: none }
  .findings :global(.note-line) { margin-top: 0 }
}
