@import "stet/look";

@palette { color: #1d6b4f; gray: warm }

:root {
  --radius: 10px;
  --font-heading: "Iowan Old Style", "Palatino Linotype", Palatino, Georgia, "Liberation Serif", serif;
  --paper: light-dark(#f7f3ea, #141a17);
  --canopy: light-dark(#143d2f, #0d241c);
}

body { background: var(--paper) }
