.groups { flex: 1 1 24rem; display: flex; flex-wrap: wrap; align-content: start; gap: 0.9rem 1.5rem; min-width: 0 }
.group { flex: 0 1 auto; max-width: 100%; overflow-x: auto }

table { display: table; width: auto; border-collapse: separate; border-spacing: 3px; font-size: 0.85rem }
th, td { height: 1.8rem; padding: 0 0.4rem; border: 0; text-align: center; vertical-align: middle; white-space: nowrap }
th { color: var(--muted-foreground); font-weight: 500; white-space: normal }
th[scope="row"] { color: var(--foreground); font-weight: 600; text-align: left }
td { width: 4.2rem; border-radius: 6px }
.title { width: 5.5rem; background: var(--stage); color: var(--ink); font-weight: 700; text-align: left }
.meeting { background: color-mix(in srgb, var(--stage) 20%, var(--card)) }
.meeting:has(.games) { font-size: 0.8em; line-height: 1.15 }
.games { display: block; font-size: 1.25em }
.won { font-weight: 800 }
.on { background: var(--stage); box-shadow: 0 0 0 2px var(--foreground); color: var(--ink) }
.over { opacity: 0.45; transition: opacity 0.2s }

/* Paper can't scroll, so a large grid is set smaller, and names break where they have to. */
@media print {
  table { border-spacing: 1px; font-size: min(0.85rem, 27vw / (var(--members) + 2)) }
  th, td { height: 2em; padding: 0 0.15em; font-size: inherit; white-space: normal }
  .games { font-size: inherit }
  th { overflow-wrap: anywhere }
}
