small { display: block; color: var(--muted-foreground); line-height: 1.3 }
b { font-variant-numeric: tabular-nums }
.rows :global(.spin) { justify-content: center; width: 1.5rem }
.rows .total { border: 0; font-weight: 600 }
.loss { color: #ff9d94 }
