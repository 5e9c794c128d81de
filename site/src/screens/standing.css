.standing { display: flex; flex-wrap: wrap; gap: .5rem; align-items: center; padding: .75rem 1rem; border-radius: var(--radius); background: var(--leaf-wash) }
.held { background: var(--straw) }
.closed { background: var(--paper) }
.standing > div { flex: 1 1 16rem }
.standing button, .standing .button { border: 1px solid var(--border); background: var(--card) }
h2 { margin: 0; font: 700 1.25rem/1.3 var(--font-heading) }
p { margin: 0 }
