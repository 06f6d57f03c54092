@import "stet/look";

@palette { color: #1d6a70; gray: warm }

:root {
  --font-heading: "Iowan Old Style", "Palatino Linotype", Palatino, Charter, Georgia, serif;
  --font-size: 14px;
  --deep: #143d42;
  --paper: #f3edde;
  --sheet: #fffcf4;
  --rule: #e0d7c0;
  --mother: #b0432a;
  --father: #25628f;
  --gold: #f4c14b;
}

body { background: var(--paper); }
h1, h2, h3 { margin: 0; font-family: var(--font-heading); }
p { margin: 0; }

.sheet { border: 1px solid var(--rule); border-radius: 0.75rem; background: var(--sheet); }
.hint { font-size: 0.8rem; color: var(--muted-foreground); }

/* A dialog opens scrolled to its first button, so its footer stays in view while the rest scrolls.
   The footer also covers the dialog's padding, where that would show through. */
dialog > footer { position: sticky; bottom: -1.5rem; margin-bottom: -1.5rem; padding-bottom: 1.5rem; background: inherit; box-shadow: 0 -0.4rem 0.4rem var(--popover); }

.kind-bass { --kind: #4a9447; }
.kind-darter { --kind: #7560d4; }
.kind-walleye { --kind: #c99612; }
.kind-trout { --kind: #dc5a82; }
.kind-carp { --kind: #94806b; }
.kind-sunfish { --kind: #e8793a; }

@media (prefers-reduced-motion: reduce) {
  *, ::before, ::after { animation: none !important; }
}
