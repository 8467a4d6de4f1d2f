.almanac { grid-area: almanac; display: grid; grid-template-columns: minmax(0, 1fr); gap: 2rem; margin-top: 1rem }
.columns { --column-width: 21rem; --gap: 2rem }

h2 { margin-bottom: 0.75rem; font-size: 1.25rem }

.crop { display: inline-flex; align-items: center; gap: 0.5rem; vertical-align: middle }

ol { display: grid; gap: 0.75rem; margin: 0; padding-inline-start: 1.25rem; line-height: 1.55 }
li::marker { color: var(--sand) }

/* The table of arms has four columns, which need this room where the table is narrow. */
.by-arm :global(:is(th, td)) { padding-inline: 0.125rem }
