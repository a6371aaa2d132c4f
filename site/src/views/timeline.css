.lane { display: grid; grid-template-columns: var(--lane-columns); align-items: center; gap: 0 0.6rem; padding-right: 0.6rem }
.label { min-width: 0 }
.track { position: relative; height: 1.6rem; border-radius: 5px; background: var(--muted) }

.stretch {
  position: absolute;
  inset-block: 0;
  display: flex;
  align-items: center;
  justify-content: center;
  gap: 0.35rem;
  overflow: hidden;
  container-type: inline-size;
  font-size: 0.74rem;
  white-space: nowrap;
}
.block { border-radius: 5px; box-shadow: 0 0 0 1px var(--card); color: var(--ink) }
/* Once there are scores, a screen's blocks have a second line. */
.track:has(.caption) { height: 2.3rem }
.block:has(.caption) { flex-wrap: wrap; align-content: center; row-gap: 0; line-height: 1.25 }
.caption { display: flex; justify-content: center; gap: 0.25rem; width: 100%; font-size: 0.68rem }
.who { overflow: hidden; text-overflow: ellipsis }
.overtime {
  border-left: 2px solid var(--bad);
  background: repeating-linear-gradient(135deg, #f0406020 0 5px, transparent 5px 10px);
}
.now { position: absolute; inset-block: -0.45rem; width: 2px; translate: -50%; background: var(--foreground) }

@container (max-width: 7.5rem) { .stage { display: none } }
@container (max-width: 2.8rem) { .who { display: none } }
@container (max-width: 1.3rem) { .caption { display: none } }
/* As a block narrows, its number loses the # and is set smaller, before it goes altogether. */
@container (max-width: 1.3rem) { .tens .hash, .hundreds { display: none } }
@container (max-width: 0.95rem) { .hash { display: none } b { font-size: 0.6rem } }
@container (max-width: 0.68rem) { b { display: none } }

.axis { position: relative; grid-column: -2; height: 1.1rem; color: var(--muted-foreground); font-size: 0.74rem }
.axis span { position: absolute; translate: -50%; white-space: nowrap }
