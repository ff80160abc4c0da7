.help { width: min(50rem, 100vw - 1.5rem); max-width: none }
h2 { font: 600 1.6rem var(--font-heading); outline: none }
h3 { margin: 0.5rem 0 0; font: 600 1.2rem var(--font-heading) }
p { margin: 0 }
.columns { display: grid; grid-template-columns: 1fr auto; align-items: start; gap: 2.5rem; margin-top: 1rem }

/* The rules are longer than most windows, so the buttons stay in sight as they scroll. */
footer {
  position: sticky;
  bottom: 0;
  display: flex;
  flex-wrap: wrap;
  justify-content: end;
  gap: 0.5rem;
  margin-top: 1.25rem;
  background: var(--popover);
  box-shadow: 0 1rem 0 1.5rem var(--popover);
}

@media (max-width: 48rem) {
  .columns { grid-template-columns: 1fr }
}

/* A phone has no use for the keys, but a narrow window may be a laptop's that's zoomed in. */
@media (max-width: 48rem) and (hover: none) {
  .keys { display: none }
}
