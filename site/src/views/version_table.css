.versions { grid-column: 1 / -1; display: grid; grid-template-columns: minmax(0, 1fr); gap: 0.75rem }
h2 { font-size: 1.375rem }

.name { display: flex; align-items: center; gap: 0.875rem; overflow-wrap: anywhere }
.words { display: flex; flex-wrap: wrap; align-items: center; gap: 0.25rem 0.875rem }
.thumbnail { flex: none; width: 4.5rem; height: 4.5rem; margin-block: 0.25rem; border-radius: 5px; box-shadow: 0 0 0 1px var(--border) }
.buttons { display: flex; justify-content: end; gap: 0.25rem }
