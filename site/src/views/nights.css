.idle {
  background: linear-gradient(var(--idle), var(--idle)) center / 100% 2px no-repeat;
  color: var(--idle);
  font-weight: 700;
}
.minutes, .early { padding: 0 0.3rem; background: var(--muted) }
/* The clock's line and the deadline's line pass behind its words. */
.gone { z-index: 1; color: var(--muted-foreground); font-style: italic }

@container (max-width: 4rem) { .minutes { display: none } }
@container (max-width: 12rem) { .early { display: none } }
