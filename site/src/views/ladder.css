.ladder { display: flex; align-items: center; gap: 0.9rem; font-variant-numeric: tabular-nums }
ol { display: flex; flex: 1; gap: 3px; margin: 0; padding: 0; list-style: none }

li {
  flex: 1;
  margin: 0;
  padding-top: 0.2rem;
  border-top: 4px solid rgb(255 240 215 / 0.16);
  color: var(--muted-foreground);
  font-size: 0.75rem;
  text-align: center;
}

.current { border-color: var(--foreground); color: var(--foreground); font-weight: 700 }
.read { border-color: var(--straw); color: var(--straw) }
.misread { border-color: #8a5a4a; text-decoration: line-through }
.tally { display: grid; flex: 1; color: var(--muted-foreground) }
.points { margin: 0; color: var(--muted-foreground); white-space: nowrap }
.points b { color: var(--foreground) }
