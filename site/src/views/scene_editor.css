.sides { display: grid; grid-template-columns: repeat(auto-fit, minmax(13rem, 1fr)); gap: 1rem 2rem; }
.side { display: grid; gap: 0.4rem; align-content: start; }

h3 { display: flex; justify-content: space-between; margin: 0 0 0.2rem; padding-block-end: 0.3rem; border-block-end: 3px solid var(--side); font-size: 0.9375rem; }

.side label { grid-template-columns: minmax(0, 1fr) 6rem; align-items: center; overflow-wrap: anywhere; }
.side input { text-align: end; }

.verdict { margin: 0; padding: 0.75rem 1rem; border-radius: 9px; background: var(--canvas); font-size: 0.8125rem; color: var(--muted-foreground); }
.verdict strong { display: block; font-size: 0.9375rem; color: var(--foreground); }
