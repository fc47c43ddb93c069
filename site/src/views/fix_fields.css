fieldset { display: grid; gap: 0.6rem; min-width: 0; }

.cut-row { display: grid; grid-template-columns: repeat(3, minmax(0, 1fr)) auto; align-items: end; gap: 0.5rem; }
.cut-row + .cut-row { padding-block-start: 0.7rem; border-block-start: 1px solid var(--border); }
.others { padding-block-end: 0.5rem; font-size: 0.8125rem; }
.cut-row label { min-width: 0; font-size: 0.8125rem; }
.replaced .estimate :global(input:not(:focus)) { text-decoration: line-through; color: var(--muted-foreground); }

.under { display: flex; align-items: center; justify-content: space-between; gap: 1rem; color: var(--muted-foreground); }
.under button { flex: none; }

.choices { display: grid; gap: 0.5rem; }
.scene-list { display: grid; grid-template-columns: repeat(auto-fill, minmax(10.5rem, 1fr)); gap: 0.3rem 1rem; }

.preview { display: grid; gap: 0.5rem; padding: 0.75rem 1rem; border-radius: 9px; background: var(--canvas); }
.preview p { margin: 0; font-size: 0.875rem; }
.preview ul { display: grid; grid-template-columns: repeat(auto-fill, minmax(15rem, 1fr)); gap: 0 2rem; margin: 0; padding: 0; }
.preview ul:empty { display: none; }
.preview li { display: flex; justify-content: space-between; gap: 0.5rem; margin: 0; font-size: 0.8125rem; }
.preview b { font-weight: 550; font-variant-numeric: tabular-nums; white-space: nowrap; }
.good { color: var(--good); }
.bad { color: var(--over); }

@media (max-width: 36rem) {
  .which { grid-column: 1 / -1; }
  .direction { grid-column: 1 / 3; }
}
