.help { width: min(50rem, 100vw - 1.5rem); max-width: none }
h2 { font: 600 1.6rem var(--font-heading); outline: none }
p { margin: 0 }
.columns { display: grid; grid-template-columns: 1fr auto; align-items: start; gap: 2.5rem; margin-top: 1rem }
footer { display: flex; flex-wrap: wrap; justify-content: end; gap: 0.5rem; margin-top: 1.25rem }

@media (max-width: 48rem) {
  .columns { grid-template-columns: 1fr }
}

/* A phone has no use for the keys, but a narrow window may be a laptop's that's zoomed in. */
@media (max-width: 48rem) and (hover: none) {
  .keys { display: none }
}
