section { outline: none }
.ending { font-size: 1.05rem }

.podium { display: flex; flex-wrap: wrap; gap: 0.6rem; margin: 0 }
.podium > div { flex: 1 1 auto; min-width: 7rem; padding: 0.7rem 1.1rem; border-radius: 8px; background: var(--muted) }
.podium > .champion { flex: 2 1 16rem; background: #ffd84d; color: var(--ink) }
dt { display: flex; align-items: center; gap: 0.4rem; color: inherit; font-weight: 600 }
dd { margin: 0; font-size: 1.6rem; font-weight: 750; overflow-wrap: anywhere }

.cards { display: grid; grid-template-columns: repeat(auto-fill, minmax(min(17rem, 100%), 1fr)); gap: 0.6rem; margin: 0; padding: 0; list-style: none }
li { margin: 0; border-radius: 8px; break-inside: avoid }
.free { display: grid; place-items: center; padding: 0.8rem; border: 1.5px dashed var(--line); color: var(--muted-foreground) }

.score-card { padding-bottom: 0.3rem; background: var(--muted) }
.when, .kind, .side { display: flex; align-items: center; justify-content: space-between; gap: 0.3rem; padding-inline: 0.7rem }
.when { padding-block: 0.2rem; border-radius: 8px 8px 0 0; background: var(--stage); color: var(--ink); font-size: 0.85rem }
.kind { min-height: 2rem }
.kind button { min-height: 2rem; padding-left: 0.8rem; font-size: 0.85rem }

.side { min-height: 2.9rem }
.name { flex: 1; min-width: 0; overflow-wrap: anywhere }
.won .name { font-weight: 750 }
.waiting, .unneeded { color: var(--muted-foreground) }
.unneeded { margin: 0.6rem 0.7rem; font-style: italic }
.side button { flex: none; width: 2.75rem; height: 2.6rem; padding: 0; font-weight: 700 }
.side button[aria-pressed="true"] { border-color: transparent; background: var(--primary); color: var(--primary-foreground) }
