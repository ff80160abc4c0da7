/* The switch and the button stay in sight as one piece, so neither can cover the other, and the
   page needn't scroll when the button takes the focus. */
.onward {
  position: sticky;
  bottom: 0;
  display: grid;
  gap: 1rem;
  margin-block: -0.5rem;
  padding-block: 0.5rem;
  background: var(--backdrop);
}
