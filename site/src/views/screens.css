.clock { display: grid; grid-template-columns: var(--lane-columns); align-items: center; gap: 0.3rem 0.6rem; padding-right: 0.6rem }
.dial { display: flex; align-items: center; gap: 0.6rem; white-space: nowrap }
.run { border: 0; border-radius: 50%; background: var(--primary); color: var(--primary-foreground) }
.time { font-size: 1.6rem; font-weight: 750 }

/* The slider overhangs by half its thumb, so that the thumb lines up with the lanes below. */
input { width: calc(100% + 1rem); max-width: none; margin: 0 -0.5rem }
