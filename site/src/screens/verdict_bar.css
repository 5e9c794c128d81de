.verdict {
  position: sticky;
  bottom: var(--bottom-bar);
  z-index: 3;
  display: flex;
  flex-wrap: wrap;
  gap: .5rem;
  align-items: center;
  margin: 0 calc(-1 * var(--sheet-padding)) calc(-1 * var(--sheet-padding));
  padding: .625rem var(--sheet-padding);
  border-top: 1px solid var(--border);
  border-radius: 0 0 var(--radius) var(--radius);
  background: var(--card);
}

.outcome { display: grid; flex: 1 1 16rem; margin: 0 }
.outcome strong { font: 700 1.25rem/1.3 var(--font-heading) }
.outcome span { color: var(--muted-foreground); font-size: .875rem }
.loss { color: var(--ember-text) }
.gain { color: var(--primary-text) }

@container (width < 38rem) {
  .verdict { gap: .375rem; padding-block: .375rem }
  .verdict :global(button) { flex: 1 }
  .outcome { flex-basis: 100% }
  .outcome strong { font-size: 1.0625rem }
  .outcome span { font-size: .8125rem }
}
