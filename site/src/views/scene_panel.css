.scenes { display: grid; gap: 0.75rem; align-content: start; padding: 1.1rem 1.25rem; border-inline-start: 1px solid var(--border); background: var(--card); position: relative; overflow-y: auto; }

ul { margin: 0; padding: 0; list-style: none; }

.summary { display: flex; align-items: center; justify-content: space-between; gap: 0.5rem; margin: -0.5rem -0.6rem 0; padding: 0.5rem 0.6rem; border-radius: 10px; transition: background 0.3s; }
.summary.trial { background: color-mix(in oklab, var(--primary) 14%, transparent); }
.basis { margin: 0; font-size: 0.8125rem; color: var(--muted-foreground); }

.changes { margin: 0; font-size: 0.8125rem; line-height: 1.3; overflow-wrap: anywhere; }

.score { margin: 0; font-size: 1rem; font-weight: 500; }
.score strong { font-size: 1.75rem; font-weight: 750; letter-spacing: -0.03em; }

.legend { display: flex; flex-wrap: wrap; gap: 0.25rem 0.85rem; font-size: 0.75rem; color: var(--muted-foreground); }
.legend li { display: flex; align-items: center; gap: 0.3rem; margin: 0; }
.legend li::before { content: ""; width: 0.7rem; height: 0.7rem; border-radius: 2px; background: var(--side); }
.legend .saved::before { background: var(--ghost); }
.legend .saving::before { background: var(--hatch); }
.legend .growth::before { background: var(--growth); }
.legend .target::before { width: 2px; background: var(--foreground); }

.rows { display: grid; gap: 0.7rem; }
.scene { margin: 0; --verdict: var(--over); }
.scene.on-target { --verdict: var(--good); }

.heading { display: flex; align-items: baseline; gap: 0.5rem; margin-block-end: 0.2rem; font-size: 0.875rem; }
.name { flex: 0 1 auto; min-width: 0; font-weight: 600; text-align: start; overflow-wrap: anywhere; }
.name:hover { color: var(--primary-text); text-decoration: underline; }
.rate { margin-inline-start: auto; font-size: 0.75rem; color: var(--muted-foreground); white-space: nowrap; }
.was { font-size: 0.75rem; color: var(--muted-foreground); }
.frame-time { color: var(--verdict); font-variant-numeric: tabular-nums; white-space: nowrap; }

@media (max-width: 62rem) {
  .scenes { border-inline-start: 0; border-block-start: 1px solid var(--border); overflow: visible; }

  /* The scenes are out of sight below the board, so a trial's result stays at the window's foot. */
  .summary.trial { position: fixed; inset: auto 0.5rem 0.5rem; z-index: 2; margin: 0; padding-inline: 1rem; border: 1px solid var(--primary); background: var(--card); box-shadow: 0 4px 20px rgb(0 0 0 / 25%); }
  .scenes:has(.trial) { padding-block-end: 6rem; }
}
