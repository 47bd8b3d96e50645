p { margin-block: 1rem 0.25rem; overflow-wrap: anywhere }
.behind { display: inline-block; min-width: 3.75em; white-space: nowrap }

/* A tablet has no room for all the columns, and a table this narrow turns into cards. */
@media (max-width: 64rem) {
  .candidates { max-width: 30rem }
}
