.shell > header { border: 0; background: var(--canopy); color: #f3efe2 }
.brand { color: inherit }
.count { min-width: 1.25rem; padding-inline: .3125rem; border-radius: 1rem; background: #f0c75e; color: #143d2f; font-size: .75rem; font-weight: 700; line-height: 1.25rem; text-align: center }
