.options { display: grid; grid-template-columns: repeat(4, minmax(0, 1fr)); gap: .5rem }

.option {
  display: grid;
  grid-template-columns: 1fr auto;
  gap: 0 .375rem;
  align-content: start;
  height: auto;
  padding: .5rem .75rem;
  border: 1px solid var(--border);
  background: var(--card);
  font-weight: 400;
  text-align: start;
  white-space: normal;
}

.option[aria-pressed=true] { border-color: var(--primary); background: var(--leaf-wash); box-shadow: 0 0 0 1px var(--primary) }
.option strong { font: 700 1.0625rem/1.5 var(--font-heading) }
.option small { grid-column: 1 / -1; color: var(--muted-foreground) }
.no-better { grid-column: 2 / -1; align-self: center; margin: 0 .5rem; color: var(--muted-foreground) }

.nudges { display: flex; flex-wrap: wrap; justify-content: space-between; align-items: center; margin-bottom: -.625rem }
.nudges p { margin: 0 }

.verdict {
  position: sticky;
  bottom: var(--bottom-bar);
  z-index: 3;
  display: flex;
  flex-wrap: wrap;
  gap: .5rem;
  align-items: center;
  margin: 0 calc(-1 * var(--sheet-padding)) calc(-1 * var(--sheet-padding));
  padding: .625rem var(--sheet-padding);
  border-top: 1px solid var(--border);
  border-radius: 0 0 var(--radius) var(--radius);
  background: var(--card);
}

.outcome { display: grid; flex: 1 1 16rem; margin: 0 }
.outcome strong { font: 700 1.25rem/1.3 var(--font-heading) }
.outcome span { color: var(--muted-foreground); font-size: .875rem }
.loss { color: var(--ember-text) }
.gain { color: var(--primary-text) }

@container (width < 38rem) {
  .options { grid-template-columns: repeat(2, minmax(0, 1fr)) }
  .option { padding-inline: .5rem }
  .option strong { font-size: .9375rem }
  .option small { font-size: .75rem }
  .verdict { gap: .375rem; padding-block: .375rem }
  .verdict :global(button) { flex: 1 }
  .outcome { flex-basis: 100% }
  .outcome strong { font-size: 1.0625rem }
  .outcome span { font-size: .8125rem }
}
