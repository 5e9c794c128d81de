.passenger-list { width: 44rem; max-width: calc(100vw - 1rem) }
hgroup { margin-bottom: 1rem }
footer { display: flex; gap: .5rem; justify-content: end; margin-top: 1rem }

@media print {
  footer { display: none }
}
