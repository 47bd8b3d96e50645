/* A margin that's typed is taken as a button is pressed, so the note mustn't push that button away. */
.note-line { min-height: 1lh; font-size: 0.8125rem }
.margin-note { margin: 0; font-size: inherit; color: var(--foreground); overflow-wrap: anywhere }
