.tables { display: grid; grid-template-columns: repeat(auto-fill, minmax(min(21rem, 100%), 1fr)); gap: 1rem 1.5rem }
.group-table { display: grid; grid-template-columns: minmax(0, 1fr); gap: 0.35rem; align-content: start }
h3 { margin: 0; font-size: 1rem }
.tie-note { overflow-wrap: anywhere }

/* All four columns have to fit a phone, and a name is never cut short. */
.group-table :global(table) { min-width: 0 !important }
.group-table :global(:is(th, td)) { padding-inline: 0.4rem !important; overflow-wrap: anywhere }
