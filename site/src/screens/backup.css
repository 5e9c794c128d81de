.backup .row :global(:is(button, label)) { border: 1px solid var(--border); background: var(--card) }
.sample { display: grid; gap: .5rem; overflow: hidden; padding: 0 .875rem .875rem; border-radius: var(--radius); background: var(--river); font-size: .8125rem }
.sample img { width: calc(100% + 1.75rem); max-width: none; margin-inline: -.875rem }
.sample p { margin: 0 }
.sample button { justify-self: start; background: var(--card) }
.alert { margin: 1rem 1rem 0 }

/* It has to be seen however far the page has scrolled, so it sticks below the bar. */
.unsaved { position: sticky; top: 3.5rem; z-index: 4 }
