.options { display: grid; grid-template-columns: repeat(4, minmax(0, 1fr)); gap: .5rem }

.option {
  display: grid;
  grid-template-columns: 1fr auto;
  gap: 0 .375rem;
  align-content: start;
  height: auto;
  padding: .5rem .75rem;
  border: 1px solid var(--border);
  background: var(--card);
  font-weight: 400;
  text-align: start;
  white-space: normal;
}

.option[aria-pressed=true] { border-color: var(--primary); background: var(--leaf-wash); box-shadow: 0 0 0 1px var(--primary) }
.option strong { font: 700 1.0625rem/1.5 var(--font-heading) }
.option small { grid-column: 1 / -1; color: var(--muted-foreground) }
.no-better { grid-column: 2 / -1; align-self: center; margin: 0 .5rem; color: var(--muted-foreground) }

@container (width < 38rem) {
  .options { grid-template-columns: repeat(2, minmax(0, 1fr)) }
  .option { padding-inline: .5rem }
  .option strong { font-size: .9375rem }
  .option small { font-size: .75rem }
}
