figure { margin: 0 }
.path { display: block; width: 100%; max-width: 28rem; margin-inline: auto }
text { fill: var(--muted-foreground); font-size: 11px; text-anchor: middle }
.step text { text-anchor: end }
.step line { stroke: rgb(255 240 215 / 0.08) }
.limit text { fill: var(--straw); font-weight: 700 }
.limit line { stroke: rgb(255 216 102 / 0.18); stroke-width: 14 }
.leg { stroke: rgb(255 240 215 / 0.45); stroke-width: 1.5 }
.dot { fill: var(--straw) }
.cross { stroke: #ff9d94; stroke-width: 2.5; stroke-linecap: round }
.ring { fill: var(--night); stroke: #c5c6d6 }

figcaption { display: flex; justify-content: center; gap: 1rem; color: var(--muted-foreground) }
figcaption span { display: flex; align-items: center; gap: 0.25rem }
figcaption svg { width: 1.1rem }
