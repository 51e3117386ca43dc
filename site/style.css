@import "stet/look";

@palette { color: #a4472b; gray: warm }

:root {
  --font-serif: "Iowan Old Style", "Palatino Linotype", Palatino, Georgia, "Liberation Serif", serif;
  --font-heading: var(--font-serif);
  --radius: 5px;
  --linen: #e9dfcd;
  --paper: #fcf8ee;
  --airmail: #e3edf3;
  --ink: #33291f;
  --her-ink: #1f3763;
  --pencil: #6a5f52;
  --rule: #e0d5bf;
  --terracotta: #a4472b;
  --moss: #48663f;
  --wood: #8a6140;
  --gilt: #f2cd6b;
  --on-gilt: #3a2a1c;
  --lift: 0 1px 2px #4a331a2e, 0 8px 20px -10px #4a331a66;
}

body, .page { background: var(--linen); color: var(--ink) }
.page { min-height: 100dvh }

p, h1, h2, h3 { margin: 0 }

/* These take the focus so that a screen reader starts there, and aren't controls. */
[tabindex="-1"]:not([role]):focus { outline: none }

.caption {
  font: 600 0.72rem/1.3 var(--font-sans);
  letter-spacing: 0.12em;
  text-transform: uppercase;
  color: var(--pencil);
}

@media (prefers-reduced-motion: reduce) {
  *, *::before { animation: none !important; transition: none !important }
}
