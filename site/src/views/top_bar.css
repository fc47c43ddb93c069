.top {
  grid-column: 1 / -1;
  display: flex;
  flex-wrap: wrap;
  align-items: center;
  gap: 0.5rem 0.75rem;
  padding: 0.6rem 1.25rem;
  border-block-end: 1px solid var(--border);
  background: var(--card);
}

h1 { display: flex; align-items: center; gap: 0.55rem; margin: 0; font-size: 1rem; white-space: nowrap; }
h1 :global(svg) { box-sizing: content-box; padding: 0.4rem; border-radius: 8px; background: var(--primary); color: var(--primary-foreground); }

.project { flex: 1 1 10rem; display: flex; align-items: center; gap: 0.4rem; min-width: 0; }
.project button { flex: none; }
.project input { flex: 0 1 auto; width: auto; min-width: 4rem; field-sizing: content; text-overflow: ellipsis; }
.project input:not(:hover, :focus) { border-color: transparent; background: none; box-shadow: none; color: var(--muted-foreground); }

.target { display: flex; align-items: center; gap: 0.4rem; }
.target input { width: 3.6rem; text-align: center; font-weight: 650; }

.tools { display: flex; align-items: center; gap: 0.25rem; margin-inline-start: auto; }

@media (max-width: 40rem) {
  .top { padding-inline: 0.75rem; column-gap: 0.25rem; }
  h1 { flex-basis: 55%; font-size: 0.9375rem; }
  .target { margin-inline-start: auto; font-size: 0.875rem; }
  .target input { width: 3rem; padding-inline: 0; }
  .project { order: 1; flex-basis: 100%; }
  .tools { order: 2; flex-basis: 100%; }
  .tools .primary { margin-inline-start: auto; }
}
