.requests {
  --sheet-padding: 1.25rem;
  display: grid;
  grid-template-columns: 18rem minmax(0, 1fr);
  gap: 1rem;
  align-items: start;
  width: 100%;
  max-width: 90rem;
  margin-inline: auto;
  padding: 1rem;
}

.side { display: grid; grid-template-columns: minmax(0, 1fr); gap: 1rem }

.sheet {
  container-type: inline-size;
  display: grid;
  grid-template-columns: minmax(0, 1fr);
  gap: 1rem;
  padding: var(--sheet-padding);
  border: 1px solid var(--border);
  border-radius: var(--radius);
  background: var(--card);
}

header { display: flex; flex-wrap: wrap; gap: .5rem 1.5rem; align-items: center }
hgroup { min-width: 0 }
h1 { margin: 0; font-size: 1.625rem; line-height: 1.2; overflow-wrap: anywhere }
hgroup p { margin: 0; color: var(--muted-foreground); font-size: .875rem }
.note { flex: 1 1 14rem; margin: 0; padding-left: .75rem; border-left: 2px solid var(--border); font: italic 1rem/1.35 var(--font-heading); overflow-wrap: anywhere }
.expired { flex-wrap: wrap; align-items: center }
.expired > div { flex: 1 1 16rem }
.expired button { border: 1px solid var(--border); background: var(--card) }
.expired p { margin: 0 }
.back { display: none; gap: .25rem; align-items: center; text-decoration: none }
.empty { padding-block: 4rem; border: 0 }
.empty img { width: min(28rem, 100%); margin-bottom: 1rem; border-radius: var(--radius) }

@media (width < 56rem) {
  .requests { --sheet-padding: .875rem; grid-template-columns: minmax(0, 1fr); padding: .5rem }
  .has-choice .side, .requests:not(.has-choice) .sheet { display: none }
  .back { display: flex }
}
.sheet:focus { outline: none }
.edit { margin-left: auto }
.add { border: 1px solid var(--border); background: var(--card) }
