.by-scene { grid-column: 1 / -1; display: grid; grid-template-columns: subgrid; gap: 0.3rem 0.5rem; }
.by-scene > * { grid-column: 1 / -1; }

.fold { display: flex; align-items: center; justify-self: start; gap: 0.2rem; font-size: 0.8125rem; color: var(--primary-text); }
.fold:hover { text-decoration: underline; }

.own { display: grid; grid-template-columns: subgrid; align-items: center; font-size: 0.8125rem; overflow-wrap: anywhere; }
small { color: var(--muted-foreground); }
