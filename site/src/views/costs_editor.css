.cost { display: grid; grid-template-columns: minmax(0, 1fr) auto; gap: 0.25rem; }

.ending { display: flex; align-items: center; gap: 1rem; height: 2.75rem; }
.ending p { margin: 0; font-size: 0.875rem; line-height: 1.25; }
.ending button { flex: none; margin-inline-start: auto; }
