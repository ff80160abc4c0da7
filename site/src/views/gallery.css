.gallery { display: grid; grid-template-columns: repeat(4, minmax(0, 1fr)); gap: 0.5rem }
.gallery.long { grid-template-columns: repeat(5, minmax(0, 1fr)) }
.gallery button { display: grid; gap: 0.2rem; padding: 0; color: var(--muted-foreground) }
.gallery .read { color: var(--straw) }
.gallery span { display: flex; align-items: center; justify-content: center; gap: 0.25rem }

canvas {
  width: 100%;
  aspect-ratio: 1;
  border-radius: 8px;
  background: var(--night);
}

[aria-pressed="true"] canvas { outline: 2px solid var(--foreground); outline-offset: 1px }
