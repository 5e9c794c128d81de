@import "stet/look";

@palette { color: #1d6b4f; gray: warm }

:root {
  --radius: 10px;
  --font-heading: "Iowan Old Style", "Palatino Linotype", Palatino, Georgia, "Liberation Serif", serif;
  --paper: light-dark(#f7f3ea, #141a17);
  --canopy: light-dark(#143d2f, #0d241c);
  --leaf-wash: light-dark(#e9f4ec, #1b3329);
  --ember: light-dark(#d9571c, #f58a4f);
  --ember-text: light-dark(#b23f0c, #f9a273);
  --leaf: light-dark(#2c7358, #2f7a5c);
  --river: light-dark(#dcebea, #172c30);
  --wake: light-dark(#1f5f6b, #7cc4cf);
  --straw: light-dark(#fbefc9, #43391a);
  --straw-edge: light-dark(#a9821b, #c9a646);
  --bottom-bar: 0px;
}

@media screen {
  body { background: var(--paper) }
}

.framed { --row-background: var(--card); margin-inline: 0; padding-inline: 1rem; border: 1px solid var(--border); border-radius: var(--radius); background: var(--card) }
main.flow > section { border-color: var(--border) }
main.flow > section > h2 { font: 700 1.25rem var(--font-heading) }

/* On a phone the navigation is along the bottom, and bars that stick have to stay above it. */
@media (width < 48rem) {
  :root { --bottom-bar: 3.5rem }
}

/* An Undo's message mustn't cover the buttons for the next verdict. */
@media (width >= 48rem) {
  .toasts.on-requests { --toasts-inset: auto auto 1rem 1rem; max-width: 18rem }
}

@media (width < 48rem) {
  .toasts.on-requests { --toasts-inset: auto 1rem calc(var(--bottom-bar) + 7rem) auto }
}
