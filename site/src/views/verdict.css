.verdict {
  --tone: var(--good);
  display: flex;
  flex-wrap: wrap;
  align-items: center;
  gap: 0.1rem 0.7rem;
  padding: 0.7rem 1.1rem;
  border: 1px solid color-mix(in srgb, var(--tone) 45%, var(--background));
  border-radius: var(--radius);
  background: color-mix(in srgb, var(--tone) 13%, var(--background));
  color: var(--tone);
}
.overruns { --tone: var(--bad) }
.verdict :global(svg) { width: 1.5rem; height: 1.5rem }
h2 { margin: 0 auto 0 0; font-size: 1.35rem; color: inherit }
p { margin: 0; color: var(--foreground) }

.figures { display: grid; grid-template-columns: repeat(4, minmax(0, 1fr)); gap: 0.75rem; margin: 0 }
.figures > div { padding: 0.7rem 1.1rem; border-radius: var(--radius); background: var(--card) }
dt { font-weight: 600; color: var(--foreground) }
dd { margin: 0 }
.amount { font-size: clamp(1.3rem, 2.1vw, 1.9rem); font-weight: 750; line-height: 1.25 }
.detail { font-size: 0.82rem; color: var(--muted-foreground); overflow-wrap: anywhere }

.so-far { display: flex; flex-wrap: wrap; align-items: baseline; justify-content: space-between; gap: 0.1rem 1rem; padding-inline: 1.1rem; overflow-wrap: anywhere }

@media screen and (max-width: 60rem) {
  .figures { grid-template-columns: repeat(2, minmax(0, 1fr)) }
  h2 { font-size: 1.1rem }
  p { flex-basis: 100%; font-size: 0.8rem }
}
