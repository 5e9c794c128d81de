h2 { margin: 0 0 .5rem .75rem; font: 600 .75rem var(--font-sans); letter-spacing: .08em; text-transform: uppercase; color: var(--muted-foreground) }
p { margin: 0 .75rem }
ul { display: grid; gap: .25rem; margin: 0; padding: 0; list-style: none }

li a {
  display: grid;
  grid-template-columns: minmax(0, 1fr) auto;
  gap: .125rem .5rem;
  align-items: center;
  padding: .625rem .75rem;
  border: 1px solid transparent;
  border-radius: var(--radius);
  color: inherit;
  text-decoration: none;
}

li a:hover { background: var(--card) }
li a[aria-current] { border-color: var(--border); background: var(--card); box-shadow: inset 3px 0 var(--primary) }
li strong { overflow: hidden; text-overflow: ellipsis; white-space: nowrap }
li small { color: var(--muted-foreground) }
.runs { justify-self: end }
