.pairs { display: grid; grid-template-columns: repeat(auto-fill, minmax(min(19rem, 100%), 1fr)); gap: 0.75rem; margin: 0; padding: 0; }

.pair { display: flex; flex-direction: column; gap: 0.7rem; margin: 0; padding: 0.9rem 1rem; overflow-wrap: anywhere; }
.pair.tried { border-color: var(--primary); box-shadow: 0 0 0 1px var(--primary); }

h2 { display: grid; gap: 0.3rem; margin: 0; font-size: 0.9375rem; }
h2 b { display: inline-block; width: 1.25rem; margin-inline-end: 0.2rem; border-radius: 5px; background: var(--ghost); font-size: 0.75rem; line-height: 1.25rem; text-align: center; }

.help p { margin: 0 0 0.35rem; font-size: 0.8125rem; color: var(--muted-foreground); }
.help strong { color: var(--foreground); }

.outcome { display: grid; grid-template-columns: 3.3rem minmax(0, 1fr) 4.2rem; align-items: center; font-size: 0.75rem; }
.result { text-align: end; font-variant-numeric: tabular-nums; white-space: nowrap; color: var(--over); }
.on-target { font-weight: 700; }
.on-target .result, .gain { color: var(--good); }

.sides { position: relative; display: grid; gap: 1px; padding-block: 5px; }
.sides div { height: 6px; border-radius: 2px; background: var(--side); }
.sides::after { content: ""; position: absolute; inset-block: 0; inset-inline-start: var(--target); border-inline-start: 2px solid var(--foreground); }

.lost { margin: 0; font-size: 0.875rem; line-height: 1.25; }

footer { display: flex; align-items: center; gap: 0.5rem; margin-block-start: auto; font-size: 0.875rem; }
footer button { margin-inline-start: auto; }
