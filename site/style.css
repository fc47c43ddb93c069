@import "stet/look";

@palette { color: #6d5ae6; gray: cool }

:root {
  --radius: 8px;
  --logic: light-dark(#4cb8e6, #56bdea);
  --drawing: light-dark(#f5a83c, #f2ae4e);
  --good: light-dark(#0b7a4b, #4fd69c);
  --over: light-dark(#c8283c, #ff8591);
  --canvas: light-dark(#f2f3f8, #0d0f15);
  --ghost: color-mix(in oklab, var(--foreground) 11%, transparent);
  --hatch: repeating-linear-gradient(135deg, var(--primary-text) 0 1.5px, transparent 1.5px 5px);
}

/* Logic is blue and drawing is amber, wherever they appear. */
[data-side="logic"] { --side: var(--logic); }
[data-side="drawing"] { --side: var(--drawing); }

body { background: var(--canvas); }
