.sheet :global(:is(th, td):not(:first-child)) { padding-inline: 0.2rem; }

.sheet :global(td input) {
  width: 100%;
  min-width: 3.9rem;
  padding-inline: 0.4rem;
  border-color: transparent;
  background: color-mix(in oklab, var(--side) 18%, transparent);
  box-shadow: none;
  text-align: end;
  font-variant-numeric: tabular-nums;
}
.sheet :global(td input:hover) { border-color: var(--side); }
