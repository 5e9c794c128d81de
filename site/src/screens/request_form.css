.fields { display: grid; grid-template-columns: repeat(6, minmax(0, 1fr)); gap: .75rem }
.fields > * { grid-column: span 2 }
.fields > .half { grid-column: span 3 }
.fields > .double { grid-column: span 4 }
.fields > .whole { grid-column: 1 / -1 }
.fields :is(input, select, textarea) { width: 100%; min-width: 0 }
.delete { margin-right: auto; color: var(--ember-text) }
footer { justify-content: end }
