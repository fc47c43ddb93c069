.baseline { display: flex; flex-wrap: wrap; align-items: center; gap: 0.5rem 1.5rem; padding-block: 0.85rem; }
p { flex: 1 1 20rem; margin: 0; font-size: 0.875rem; color: var(--muted-foreground); }
b { color: var(--foreground); }
