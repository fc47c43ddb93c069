main { position: relative; min-width: 0; padding: 0.4rem 1.25rem 1.5rem; overflow-y: auto; }

.panel { display: grid; grid-template-columns: minmax(0, 1fr); gap: 0.85rem; padding-block: 0.85rem 0; }

@media (max-width: 40rem) {
  main { padding-inline: 0.75rem; }
  main :global([role="tablist"] svg) { display: none; }
}
