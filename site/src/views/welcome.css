.lead { font-size: 1.1rem; line-height: 1.5 }
.choices { display: flex; gap: 0.5rem }
.choices button { flex: 1 }

/* In one column, the way in stays at the foot of the screen while the words scroll behind it. */
@media (max-width: 56rem) and (orientation: portrait), (max-width: 40rem) {
  .way-back, .choices {
    position: sticky;
    bottom: 0.75rem;
    box-shadow: 0 0.5rem 0.4rem 0.7rem #16110e;
  }

  .choices { background: #16110e }
}
