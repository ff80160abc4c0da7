hgroup { outline: none }
.row button { flex: 1 }
h3 { margin: 0.5rem 0 0; font: 600 1.2rem var(--font-heading) }

.slips { display: grid; gap: 0.25rem; margin: 0 }
.slips div { display: flex; justify-content: space-between }
dt { color: var(--muted-foreground); font: inherit }
dd { margin: 0; font-weight: 600; font-variant-numeric: tabular-nums }
