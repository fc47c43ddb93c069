.intro { display: flex; flex-wrap: wrap; align-items: center; gap: 0.5rem; }
.intro .lead { flex: 1 1 20rem; max-width: none; }

.sheet :global(:is(th, td):not(:first-child)) { padding-inline: 0.2rem; }

input {
  width: 100%;
  min-width: 3.9rem;
  padding-inline: 0.4rem;
  border-color: transparent;
  background: color-mix(in oklab, var(--side) 18%, transparent);
  box-shadow: none;
  text-align: end;
  font-variant-numeric: tabular-nums;
}
input:hover { border-color: var(--side); }
input:invalid { border-color: var(--over); }
