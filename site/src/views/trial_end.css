hgroup { outline: none }
.row button { flex: 1 }
h3 { margin: 0.5rem 0 0; font: 600 1.2rem var(--font-heading) }
