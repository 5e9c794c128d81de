.asked { display: grid; grid-template-columns: repeat(4, minmax(0, 1fr)); gap: .5rem; align-items: end }
.asked input { width: 100%; min-width: 0 }
.asked p { grid-column: span 2; margin: 0; font-size: .875rem }
.guests { display: flex; grid-column: span 2; gap: .75rem; justify-content: end; align-items: center }
.guests output { min-width: 4.5rem; font-weight: 600; text-align: center }

@container (width < 38rem) {
  .asked { grid-template-columns: repeat(2, minmax(0, 1fr)) }
  .guests button { flex: 1 }
}
