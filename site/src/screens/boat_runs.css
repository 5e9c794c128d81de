.seats { display: inline-flex; gap: .625rem; align-items: center; font-variant-numeric: tabular-nums; vertical-align: middle }
.badge { margin-inline: .25rem 0 }

/* The seats are drawn in a hull, whose bow points the way that the boat is going. */
.hull { display: grid; grid-auto-flow: column; grid-template-rows: 1fr 1fr; gap: 2px; max-width: 12rem; padding: 3px 14px 3px 5px; border: 1.5px solid var(--wake); border-radius: 4px 18px 18px 4px / 4px 50% 50% 4px; background: var(--river) }
.hull.down { scale: -1 1 }
.hull i { width: 8px; max-width: 100%; height: 7px; border-radius: 2px; background: var(--card) }
.hull .taken { background: var(--wake) }
.hull .held { background: var(--straw-edge) }
.unladen { color: var(--ember-text) }

@media print {
  button { display: none }
  .hull { print-color-adjust: exact }

  /* The look only covers what's behind a dialog, which would still take paper and go into a PDF. */
  .has-list > :global(:not(dialog)) { display: none }
}
