fieldset { display: grid; gap: 0.6rem; min-width: 0; }

.cut-row { display: grid; grid-template-columns: 1.3fr 1.25fr 1.35fr 1fr 1fr auto; align-items: end; gap: 0.5rem; }
.cut-row label { min-width: 0; font-size: 0.8125rem; }
.replaced .estimate :global(input:not(:focus)) { text-decoration: line-through; color: var(--muted-foreground); }

.under { display: flex; align-items: center; justify-content: space-between; gap: 1rem; color: var(--muted-foreground); }
.under button { flex: none; }

.choices { display: grid; gap: 0.5rem; }
.scene-list { display: grid; grid-template-columns: repeat(auto-fill, minmax(10.5rem, 1fr)); gap: 0.3rem 1rem; }

.preview { display: grid; gap: 0.5rem; padding: 0.75rem 1rem; border-radius: 9px; background: var(--canvas); }
.preview p { margin: 0; font-size: 0.875rem; }
.preview ul { display: grid; grid-template-columns: repeat(auto-fill, minmax(15rem, 1fr)); gap: 0 2rem; margin: 0; padding: 0; }
.preview ul:empty { display: none; }
.preview li { display: flex; justify-content: space-between; gap: 0.5rem; margin: 0; font-size: 0.8125rem; }
.preview b { font-weight: 550; font-variant-numeric: tabular-nums; white-space: nowrap; }
.good { color: var(--good); }
.bad { color: var(--over); }

@media (max-width: 36rem) {
  .cut-row { grid-template-columns: 1.4fr 1fr 1fr auto; }
  .which { grid-column: 1 / 3; }
  .direction { grid-column: 3 / -1; }
}
