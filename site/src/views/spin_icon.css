.spin { display: inline-flex; color: var(--spin) }
