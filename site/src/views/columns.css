.stages { display: grid; grid-template-columns: repeat(4, minmax(12.6rem, 1fr)); gap: 0.65rem; overflow-x: auto; }

.stage {
  position: relative;
  display: grid;
  grid-template: auto 1fr / minmax(0, 1fr);
  padding: 0.5rem;
  border-radius: 12px;
  background: color-mix(in oklab, var(--foreground) 5%, transparent);
}

h2 { display: flex; align-items: center; gap: 0.45rem; margin: 0.2rem 0.35rem 0.6rem; font-size: 0.875rem; }

/* The dot fills up as a card gets further along. */
h2::before {
  content: "";
  width: 0.8rem;
  height: 0.8rem;
  border: 1.5px solid var(--primary-text);
  border-radius: 50%;
  background: conic-gradient(var(--primary-text) var(--progress, 0%), transparent 0);
}
[data-stage="trying"] { --progress: 33%; }
[data-stage="measured"] { --progress: 66%; }
[data-stage="merged"] { --progress: 100%; }

.count { color: var(--muted-foreground); font-weight: 500; }

.cards { display: flex; flex-direction: column; gap: 0.5rem; min-height: 9rem; }
.cards > :global(li) { position: relative; display: block; padding: 0; border: 0; background: none; }
.cards > :global(li > button) { position: absolute; inset: 0.4rem 0.2rem auto auto; z-index: 1; }

.hint { position: absolute; inset: 3.5rem 1rem auto; margin: 0; font-size: 0.8125rem; text-align: center; color: var(--muted-foreground); pointer-events: none; }

.archive { padding: 0.35rem; font-size: 0.8125rem; overflow-wrap: anywhere; }
.archive div { margin-block-start: 0.5rem; }

@media (max-width: 40rem) { .stages { grid-template-columns: repeat(4, 82%); } }
