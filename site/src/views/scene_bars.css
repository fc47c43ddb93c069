.bars { display: grid; }

.lane { display: grid; grid-template-columns: minmax(0, 1fr) 2.9rem; align-items: center; position: relative; }

.track { position: relative; display: flex; height: 1.125rem; padding-block: 1px; }

/* The target's line runs through both lanes. */
.track::after {
  content: "";
  position: absolute;
  inset-block: -2px;
  inset-inline-start: var(--target);
  border-inline-start: 2px solid var(--foreground);
  pointer-events: none;
}

.track > div { flex: none; transition: width 0.45s ease, background-color 0.3s; }

.cost {
  container-type: inline-size;
  background: var(--side);
  box-shadow: inset -1px 0 var(--card);
  color: #10151c;
  font-size: 0.625rem;
  font-weight: 600;
  line-height: 1rem;
  white-space: nowrap;
  overflow: hidden;
}
.cost:nth-child(even) { background: color-mix(in oklab, var(--side) 72%, white); }
.cost:first-child { border-start-start-radius: 3px; border-end-start-radius: 3px; }
.cost span { display: block; padding-inline: 3px; overflow: hidden; text-overflow: ellipsis; }
@container (max-width: 2.6rem) { .cost span { visibility: hidden; } }

/* The faster side fades, since the frame doesn't wait for it. */
.lane:not(.slower) .cost { background: color-mix(in oklab, var(--side) 40%, var(--card)); color: var(--foreground); font-weight: 400; }

.saving { background: var(--hatch); }
.saved { background: var(--ghost); }

/* Growth lies over the costs: a line along the foot if it's merged, and hatching if it's tried. */
.grown, .growing { position: absolute; inset-block: 1px; pointer-events: none; }
.grown { border-block-end: 4px solid var(--over); }
.growing { background: var(--growth); }

.time { font-size: 0.75rem; line-height: 1; text-align: end; font-variant-numeric: tabular-nums; color: var(--muted-foreground); }
.slower .time { font-weight: 650; }
.time.over { color: var(--over); }

@media (prefers-reduced-motion: reduce) { .track > div { transition: none; } }
