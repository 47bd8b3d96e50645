@import "stet/look";

@palette { color: #b4432b; gray: warm }

:root {
  --font-heading: "Iowan Old Style", "Palatino Linotype", Charter, Georgia, serif;
  --damp: #0a84ff;
  --mold: #5c9a1b;
  --sealed: #19d3c5;
}

main { max-width: 92rem; margin-inline: auto; padding: 1rem clamp(1rem, 2vw, 2rem) 3rem }
h1, h2, h3 { margin: 0; font-family: var(--font-heading) }

.masthead { display: flex; flex-wrap: wrap; align-items: end; gap: 0.5rem 1.5rem }
.masthead hgroup { margin-inline-end: auto }
.masthead h1 { font-size: 1.75rem }
.masthead [role=tablist] { max-width: 100% }

.workspace { display: grid; grid-template-columns: minmax(0, 1fr) 20rem; gap: 1.75rem; margin-top: 1rem; padding: 0 }
.bench { display: grid; grid-template-columns: minmax(0, 1fr); gap: 0.625rem; align-content: start }
.readings { display: grid; gap: 1rem; align-content: start }

/* On the right, toasts would cover the buttons that save and open versions. */
.toasts { --toasts-inset: auto auto 1rem 1rem }

.help { width: 44rem }
.help .shortcuts { display: grid; grid-template-columns: 1fr auto 1fr auto; gap: 0.25rem 1.5rem }

@media (max-width: 62rem) {
  .workspace { grid-template-columns: minmax(0, 1fr) }
  .masthead { display: grid; grid-template-columns: minmax(0, 1fr) auto; align-items: start; gap: 0.25rem }
  .masthead [role=tablist] { grid-area: 2 / 1 / 3 / 3 }
}

@media (max-width: 40rem) {
  .masthead [role=tablist] { justify-content: space-between; gap: 0 }
  .help .shortcuts { grid-template-columns: 1fr auto }

  /* A phone shows only these buttons' icons, and a screen reader still gets their words. */
  .shrinks { gap: 0; font-size: 0 }
  .shrinks svg { width: 1.125rem; height: 1.125rem; margin: 0 }
}
