form { max-width: none }
.panels { display: grid; grid-template-columns: repeat(auto-fit, minmax(min(19rem, 100%), 1fr)); gap: 1rem }

.panels section {
  display: grid;
  grid-template-columns: repeat(2, minmax(0, 1fr));
  gap: .75rem;
  align-content: start;
  padding: 1rem;
  border: 1px solid var(--border);
  border-radius: var(--radius);
  background: var(--card);
}

.panels .cabins { grid-template-columns: minmax(0, 1fr) 4rem auto; gap: .5rem }
.panels section > * { margin: 0 }
.panels h2, .whole { grid-column: 1 / -1 }
.panels h2 { margin: 0; font: 700 1.125rem var(--font-heading) }
.panels p { margin: 0; color: var(--muted-foreground); font-size: .8125rem }
input, select { width: 100%; min-width: 0 }
form > footer { position: sticky; bottom: var(--bottom-bar); justify-content: end; margin: 0; padding-block: .5rem; border: 0; background: var(--paper) }
footer .alert { flex: 1 1 18rem; margin: 0; padding-block: .375rem }
