.fix {
  display: grid;
  gap: 0.45rem;
  padding: 0.65rem 0.7rem;
  border: 1px solid var(--border);
  border-radius: 9px;
  background: var(--card);
  box-shadow: 0 1px 2px rgb(0 0 0 / 6%);
  overflow-wrap: anywhere;
}
.fix.tried { border-color: var(--primary); box-shadow: 0 0 0 1px var(--primary); }

h3 { display: flex; align-items: start; gap: 0.45rem; margin: 0; padding-inline-end: 1.2rem; font-size: 0.875rem; line-height: 1.25rem; }

.rank { flex: none; min-width: 1.25rem; border-radius: 5px; background: var(--ghost); font-size: 0.75rem; text-align: center; }
.rank.top { background: var(--primary); color: var(--primary-foreground); }

footer { display: flex; flex-wrap: wrap; align-items: center; gap: 0.4rem; font-size: 0.75rem; white-space: nowrap; }
.try { gap: 0.3rem; font-size: inherit; }
.days { float: inline-end; margin-inline-start: 0.4rem; line-height: 1.15rem; font-size: 0.75rem; color: var(--muted-foreground); }
.next { margin-inline-start: auto; gap: 0.2rem; padding-inline: 0.45rem; font-size: 0.75rem; }

.title { flex: 0 1 auto; min-width: 0; font: inherit; text-align: start; text-wrap: wrap; }
.title:hover { color: var(--primary-text); text-decoration: underline; }

.partner { display: flex; align-items: start; justify-content: start; gap: 0.35rem; font-size: 0.75rem; line-height: 1.3; text-align: start; color: var(--primary-text); }
.partner :global(svg) { flex: none; width: 1em; height: 1em; margin-block-start: 0.15em; }
.partner:hover { text-decoration: underline; }
.lost { color: var(--over); }
