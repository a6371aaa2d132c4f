@import "stet/look";

@palette { color: #6d4aff }

:root {
  --radius: 10px;
  --page: light-dark(#f1effa, #110f1f);
  --background: light-dark(#ffffff, #1b1830);
  --card: light-dark(#ffffff, #1b1830);
  --popover: light-dark(#ffffff, #221e3a);
  --muted: light-dark(#f4f2fc, #272343);
  --secondary: light-dark(#e9e5f9, #2f2a50);
  --accent: light-dark(#e9e5f9, #2f2a50);
  --line: light-dark(#c9c4e0, #4a4472);
  --good: light-dark(#0a6e46, #5fe3a8);
  --bad: light-dark(#b8203f, #ff8da1);
  --idle: light-dark(#8f4e00, #ffbe5c);
  /* The stages' colors are pale in both schemes, so that this can be read on them. */
  --ink: #17132b;
  --lane-columns: minmax(0, 1fr);
}

body { background: var(--page); font-variant-numeric: tabular-nums }

.page { display: grid; gap: 1rem; max-width: 96rem; margin: 0 auto; padding: 1rem 1.5rem 3rem }
main, .part, .controls { display: grid; grid-template-columns: minmax(0, 1fr); gap: 0.75rem; align-content: start }

.masthead { grid-column: 1 / -1; display: flex; flex-wrap: wrap; align-items: center; gap: 0.8rem }
.masthead hgroup { flex: 1 1 14rem }
.masthead h1 { margin: 0; font-size: 1.35rem; font-weight: 800 }
.masthead p { margin: 0 }
.logo {
  display: grid;
  place-items: center;
  width: 2.9rem;
  height: 2.9rem;
  border-radius: 0.8rem;
  background: linear-gradient(135deg, #6d4aff, #f0569c);
  color: white;
}
.logo svg { width: 1.7rem; height: 1.7rem }

.unreadable { grid-column: 1 / -1; display: flex; align-items: center; justify-content: space-between; gap: 0.8rem; margin: 0 }

.part { margin: 0; padding: 0 }
.panel {
  display: grid;
  grid-template-columns: minmax(0, 1fr);
  gap: 0.45rem;
  padding: 0.9rem 1.1rem 1.1rem;
  border-radius: var(--radius);
  background: var(--card);
}
.panel > header { display: flex; flex-wrap: wrap; align-items: center; justify-content: space-between; gap: 0.5rem; margin-bottom: 0.3rem }
.panel h2 { margin: 0 0 0.15rem; font-size: 1.05rem; font-weight: 750 }
.setting { display: grid; grid-template-columns: 1fr 8rem; align-items: center; gap: 0.5rem; font-size: inherit; font-weight: 500 }
.setting.switch { grid-template-columns: 1fr auto; width: auto; margin-top: 0.3rem }
.setting > * { grid-column: auto }
.controls select, .setting:not(.switch) > input { border-color: var(--line); background-color: var(--muted) }
.hint { margin: 0; font-weight: 400; font-size: 0.82rem; color: var(--muted-foreground) }

.stages { display: flex; flex-wrap: wrap; align-items: center; justify-content: space-evenly; gap: 1.25rem 2rem }

.lane-title { display: grid; padding-bottom: 0.15rem; line-height: 1.2 }
.lane-title strong { overflow-wrap: anywhere }
.lane-title small { overflow: hidden; color: var(--muted-foreground); font-size: 0.74rem; text-overflow: ellipsis; white-space: nowrap }

.stage-badge { padding: 0.15rem 0.55rem; border-radius: 1rem; color: var(--ink); font-size: 0.82rem; font-weight: 600 }
/* A name that's wider than the Match column breaks, where it would be cut off. */
.order .card-top { overflow-wrap: anywhere }
/* In a wide font, a round's name takes two lines of one badge. */
.order .stage-badge { display: inline-block; padding-block: 0 }

@media screen {
  .order .listing { max-height: max(48rem, 75vh) }
}
@media screen and (width < 52rem) {
  .page { grid-template-columns: minmax(0, 1fr); gap: 0.75rem; padding-inline: 0.75rem }
  .unfold { justify-content: space-between; width: 100%; height: 2.9rem; padding: 0 1.1rem; font-weight: 700 }
  .folded .panel { display: none }
  [role="tablist"] { justify-content: space-between; gap: 0.4rem }
  [role="tab"] { font-size: min(1em, 3.4vw) }

  /* The verdict stays in sight while the controls scroll under it. */
  main { display: contents }
  .masthead, .unreadable { order: -2 }
  .verdict { order: -1; position: sticky; top: 0.25rem; z-index: 5 }
  :root { scroll-padding-top: 6rem }
}
@media screen and (width >= 52rem) {
  .page { grid-template-columns: 20.5rem minmax(0, 1fr) }
  .unfold { display: none }
}
@media screen and (width >= 68rem) {
  :root { --lane-columns: 16.5rem minmax(0, 1fr) }
}
@media print {
  .controls, .screen-only { display: none }
  .page { padding: 0; print-color-adjust: exact }
  /* Where a grid or a flex box breaks between sheets, Chromium can print its parts over each other. */
  .page, main, .part, .stages { display: block }
  .masthead, .verdict, .figures, .groups { margin-bottom: 0.75rem }
  tr, .lane { break-inside: avoid }
  /* This leaves room for all but the widest names to stay in one piece. */
  .order .card-top { width: 33% }
  :root { --page: white }
}
