.weather { display: grid; grid-template-columns: auto minmax(0, 1fr) 5.25rem; align-items: center; gap: 0.375rem 0.75rem }
.weather > span { font-weight: 500 }
.refusal { grid-column: 1 / -1; margin: 0; font-size: 0.8125rem }

[type=range] { width: 100% }
[type=number], [inputmode=decimal] { min-width: 0; appearance: textfield; text-align: end }
[type=number]::-webkit-inner-spin-button { display: none }
