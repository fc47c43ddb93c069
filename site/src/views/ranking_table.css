.named { display: grid; justify-items: start; gap: 0.2rem; padding-block: 0.25rem; }
.named button { font-weight: 600; color: inherit; text-align: start; text-decoration: none; white-space: normal; }
.named button:hover { text-decoration: underline; }

.gained b { color: var(--good); }
.lost b { color: var(--over); }
small { display: block; color: var(--muted-foreground); }
