@import "stet/look";

@palette { color: #6d5ae6; gray: cool }

:root {
  --radius: 8px;
  --logic: light-dark(#4cb8e6, #56bdea);
  --drawing: light-dark(#f5a83c, #f2ae4e);
  --good: light-dark(#0b7a4b, #4fd69c);
  --over: light-dark(#c8283c, #ff8591);
  --canvas: light-dark(#f2f3f8, #0d0f15);
  --ghost: color-mix(in oklab, var(--foreground) 11%, transparent);
  --hatch: repeating-linear-gradient(135deg, var(--primary-text) 0 1.5px, transparent 1.5px 5px);
  --growth: repeating-linear-gradient(45deg, var(--over) 0 2px, transparent 2px 5px);
}

/* Logic is blue and drawing is amber, wherever they appear. */
[data-side="logic"] { --side: var(--logic); }
[data-side="drawing"] { --side: var(--drawing); }

body { background: var(--canvas); }

/* The dialogs that hold a form. */
dialog.editor { width: min(42rem, 100vw - 1rem); max-width: none; }
.editor h2 { margin: 0; }
.editor footer { flex-wrap: wrap; }
.editor footer .alert { flex-basis: 100%; margin: 0; }
.editor .delete { margin-inline-end: auto; color: var(--over); }
.editor input:user-invalid { border-color: var(--over); }

.field-row { display: flex; flex-wrap: wrap; gap: 0.75rem; }
.field-row .grow { flex: 1 1 14rem; }
.field-row .short { width: 6.5rem; }

/* The sentence at the top of a tab, and a white surface for what's under it. */
.lead { max-width: 48rem; margin: 0; font-size: 0.875rem; color: var(--muted-foreground); }
.intro { display: flex; flex-wrap: wrap; align-items: center; gap: 0.5rem 1rem; }
.intro .lead { flex: 1 1 20rem; max-width: none; }
.sheet { padding: 0.5rem 1rem; border: 1px solid var(--border); border-radius: 10px; background: var(--card); }
.sheet tr { --row-background: var(--card); }

.editor .sides { display: grid; grid-template-columns: repeat(auto-fit, minmax(13rem, 1fr)); gap: 1rem 2rem; }
.editor .side { display: grid; gap: 0.4rem; align-content: start; }
.editor .side h3 { display: flex; justify-content: space-between; margin: 0 0 0.2rem; padding-block-end: 0.3rem; border-block-end: 3px solid var(--side); font-size: 0.9375rem; }
