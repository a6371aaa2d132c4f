.stepper, .series { display: flex; height: 2.1rem; border-radius: 8px; background: var(--muted) }
button, input { height: 100%; min-height: 0 }
input { flex: 1; width: 0; min-width: 0; padding: 0; border: 0; background: none; box-shadow: none; font-weight: 700; text-align: center }

.series button { flex: 1; min-width: 0; border-radius: 8px; font-weight: 700; text-align: center }
.series button[aria-pressed="true"] { background: var(--primary); color: var(--primary-foreground) }
