fieldset .row { column-gap: 1.5rem; }

.side label { display: grid; grid-template-columns: minmax(0, 1fr) 6rem; align-items: center; overflow-wrap: anywhere; }
.side :global(input) { text-align: end; }

.verdict { margin: 0; padding: 0.75rem 1rem; border-radius: 9px; background: var(--canvas); font-size: 0.8125rem; color: var(--muted-foreground); }
.verdict strong { display: block; font-size: 0.9375rem; color: var(--foreground); }
.warning { margin: 0; font-size: 0.8125rem; }
