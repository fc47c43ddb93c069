p { margin: 0; }

.cuts { display: flex; flex-wrap: wrap; align-items: center; gap: 0.25rem; font-size: 0.75rem; }

/* A measurement is solid, and an estimate is dashed. */
.cut { padding: 0 0.35rem; border: 1px solid transparent; border-radius: 5px; background: color-mix(in oklab, var(--side) 32%, transparent); font-weight: 550; }
.cut.guess { border: 1px dashed var(--side); background: color-mix(in oklab, var(--side) 9%, transparent); }
.cut s { font-weight: 400; opacity: 0.75; }
.scope, .own { color: var(--muted-foreground); }

.worth { line-height: 1.25; font-size: 0.9375rem; }
small { display: block; font-size: 0.75rem; color: var(--muted-foreground); }
.good { color: var(--good); }
.bad { color: var(--over); }
.nothing { color: var(--muted-foreground); }

.loss { display: flex; gap: 0.35rem; font-size: 0.75rem; line-height: 1.3; color: var(--muted-foreground); }
.loss :global(svg) { flex: none; margin-block-start: 0.1em; }
.loss b { font-weight: 600; }
.loss[data-loss="obvious"] b { color: var(--over); }
