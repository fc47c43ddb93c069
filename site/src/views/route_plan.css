section.sheet { display: grid; gap: 0.6rem; padding-block: 1rem; container-type: inline-size; overflow-wrap: anywhere; }
header { display: flex; flex-wrap: wrap; align-items: center; justify-content: space-between; gap: 0.5rem; }
h2 { margin: 0; font-size: 1.0625rem; }
.alert { margin: 0; }
small { color: var(--muted-foreground); }

ol { margin: 0; padding: 0; }
li { display: grid; grid-template-columns: 1.5rem 1.2fr 1.2fr 1fr; align-items: center; gap: 0.4rem 1rem; margin: 0; padding-block: 0.7rem; border-block-start: 1px solid var(--border); counter-increment: step; }
li::before { content: counter(step); border-radius: 50%; background: var(--ghost); font-size: 0.75rem; font-weight: 650; line-height: 1.5rem; text-align: center; }

.track { border-radius: 4px; background: var(--canvas); overflow: hidden; }
.span { height: 0.8rem; min-width: 2px; border-radius: 4px; background: var(--primary); }

.pips { display: flex; flex-wrap: wrap; gap: 4px; }
.pips i { width: 0.8rem; height: 0.8rem; border-radius: 50%; background: var(--ghost); }
.pips .on { background: color-mix(in oklab, var(--good) 45%, transparent); }
.pips .new { background: var(--good); }
.pips .lost { background: var(--over); }
.loses { color: var(--over); }
small.loses { display: block; }

.shortfall { margin: 0; padding-inline-start: 0.7rem; border-inline-start: 3px solid var(--side); font-size: 0.875rem; }

@container (max-width: 34rem) {
  li { grid-template-columns: 1.5rem 1fr; }
  .when, .gain { grid-column: 2; }
}
