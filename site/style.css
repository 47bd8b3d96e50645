@import "stet/look";

@palette { color: #b4432b; gray: warm }

:root {
  --font-heading: "Iowan Old Style", "Palatino Linotype", Charter, Georgia, serif;
  --damp: #0a84ff;
  --mold: #5c9a1b;
}

main { max-width: 92rem; margin-inline: auto; padding: 1rem clamp(1rem, 2vw, 2rem) 3rem }

.masthead { display: flex; flex-wrap: wrap; align-items: end; justify-content: space-between; gap: 0.5rem 2rem }
.masthead hgroup { margin-inline-end: auto }
.masthead h1 { font-size: 1.75rem }
.masthead [role=tablist] { max-width: 100% }

.workspace { display: grid; grid-template-columns: minmax(0, 1fr) 20rem; gap: 1.75rem; margin-top: 1rem; padding: 0 }
.bench { display: grid; grid-template-columns: minmax(0, 1fr); gap: 0.625rem; align-content: start }
.readings { display: grid; gap: 1rem; align-content: start }

/* On the right, toasts would cover the buttons that save and open versions. */
.toasts { --toasts-inset: auto auto 1rem 1rem }

.help { width: 44rem }
.help .shortcuts { display: grid; grid-template-columns: 1fr auto 1fr auto; gap: 0.25rem 1.5rem }

@media (max-width: 62rem) {
  .workspace { grid-template-columns: minmax(0, 1fr) }
}
