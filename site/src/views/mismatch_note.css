.mismatch { display: grid; gap: 0.25rem; margin: 0; padding: 0.4rem 0.55rem; font-size: 0.75rem; line-height: 1.3; overflow-wrap: anywhere; }
b { font-weight: 600; }
ul { display: grid; gap: 0.25rem; margin: 0; padding: 0; list-style: none; }
li { margin: 0; }
