section { outline: none }
section :global(ul) { gap: 0.25rem }
section :global(li) { min-height: 0; padding: 0.1rem 0.25rem; border-color: transparent; background: var(--muted) }

.player, form { display: flex; flex: 1; align-items: center; gap: 0.4rem; min-width: 0 }
input { flex: 1; width: 0 }
.player input { height: 1.8rem; min-height: 0; padding: 0 0.4rem; border-color: transparent; background: none; box-shadow: none }
.player input:hover { border-color: var(--line) }
form input { border-color: var(--line); background: none }
.problem { color: var(--bad) }
