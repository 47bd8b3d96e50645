.weather { display: grid; grid-template-columns: auto minmax(0, 1fr) 5.25rem; align-items: center; gap: 0.375rem 0.75rem }
.weather > span { font-weight: 500 }

/* This keeps its line while it's empty, so that a refusal moves no button that's being pressed. */
.refusal { grid-column: 1 / -1; min-height: 1lh; margin-block: -0.25rem -0.875rem; font-size: 0.8125rem }
.refusal p { margin: 0 }

[type=range] { width: 100% }
[inputmode] { min-width: 0; text-align: end }
