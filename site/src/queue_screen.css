ul { display: grid; grid-template-columns: repeat(auto-fill, minmax(min(19rem, 100%), 1fr)); gap: 1rem; padding: 0; list-style: none }
li { display: grid; margin: 0 }
.card { display: grid; grid-template-rows: auto 1fr auto; gap: .5rem; color: inherit; text-decoration: none; overflow-wrap: anywhere }
.card:hover { border-color: var(--foreground) }
h2, p { margin: 0 }
h2 { display: flex; align-items: center; gap: .5rem }
