.findings { display: grid; grid-template-columns: 1fr 1.6fr 1fr; gap: 1.5rem; font-size: .875rem }
h2 { display: flex; gap: .5rem; align-items: center; margin: 0 0 .5rem; font: 700 1.1875rem/1.3 var(--font-heading) }
.costly h2 { color: var(--ember-text) }
p { margin: 0; color: var(--muted-foreground) }
small { color: var(--muted-foreground); font-size: inherit; font-weight: 400 }
ul { margin: 0; padding: 0; list-style: none }
li { display: flex; justify-content: space-between; gap: 1rem; padding: .125rem 0 }
li + li { border-top: 1px dotted var(--border) }
.cost { font-variant-numeric: tabular-nums; white-space: nowrap }
.caution { margin-top: .25rem; color: var(--ember-text) }
.choices { display: flex; flex-wrap: wrap; gap: .375rem }
.choices button { max-width: 100%; border: 1px solid var(--border); background: none; white-space: normal }
.choices [aria-pressed=true] { border-color: var(--primary); background: var(--leaf-wash); box-shadow: 0 0 0 1px var(--primary) }

@container (width < 38rem) {
  .findings { grid-template-columns: minmax(0, 1fr); gap: 1rem }
}
