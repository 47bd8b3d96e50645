.linings { grid-column: 1 / -1; display: grid; grid-template-columns: minmax(0, 1fr); outline: none }
header { display: flex; flex-wrap: wrap; align-items: center; justify-content: space-between; gap: 0.5rem 1.5rem }
h2 { font-size: 1.375rem }
.alert, .answers, .linings :global(.caution) { margin-top: 0.75rem }

.answers { display: grid; grid-template-columns: 1fr 1fr; gap: 1rem }
.answers > div { padding: 0.75rem 0.875rem; border: 1px solid var(--border); border-radius: 8px }
h3 { font-size: 1.0625rem }
dl { display: block; margin: 0 }
dl > div { display: block; margin-top: 0.5rem }
dt { font-size: 0.8125rem; color: var(--muted-foreground) }
dd { display: flex; flex-wrap: wrap; align-items: center; justify-content: space-between; gap: 0.125rem 0.5rem; min-height: 2rem; margin: 0 }
dd p { flex-basis: 100%; font-size: 0.8125rem }

@media (max-width: 40rem) {
  .answers { grid-template-columns: minmax(0, 1fr) }
}
