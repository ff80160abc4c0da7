h2 span { display: block; font-size: 1.25rem; line-height: 1.5 }
h3 { margin: 0.5rem 0 0; font: 600 1.2rem var(--font-heading) }

.slips { display: grid; gap: 0.25rem; margin: 0 }
.slips div { display: flex; justify-content: space-between }
dt { color: var(--muted-foreground); font: inherit }
dd { margin: 0; font-weight: 600; font-variant-numeric: tabular-nums }

.past { display: flex; flex-wrap: wrap; gap: 0.35rem; margin: 0; padding: 0; list-style: none }
.past li { margin: 0; padding: 0.15rem 0.6rem; border-radius: 1rem; background: rgb(255 240 215 / 0.1) }
.best { color: var(--straw) }
