@media screen {
  .shell > header { padding-inline: max(1rem, 50% - 44rem); border: 0; background: #143d2f; color: #f3efe2 }
  nav a { position: relative; color: #c4d6c8 }
  nav a:hover, nav a[aria-current] { background: #ffffff1f; color: white }
  nav a[aria-current] :global(svg) { color: #f0c75e }
}

@media print {
  .shell > header { display: none }
}

.brand { min-width: 0; color: inherit }
.brand span { overflow: hidden; text-overflow: ellipsis; white-space: nowrap }
.count { min-width: 1.25rem; padding-inline: .3125rem; border-radius: 1rem; background: #f0c75e; color: #143d2f; font-size: .75rem; font-weight: 700; line-height: 1.25rem; text-align: center }

@media (width < 48rem) {
  nav { background: #143d2f }
  .count { position: absolute; top: .125rem; left: calc(50% + .5rem) }
}
