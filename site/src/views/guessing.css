/* These lie on one another, so whichever shows, the buttons below stay where they are. */
.layers { display: grid; margin-bottom: 0.7rem }
.layers p { grid-area: 1 / 1; margin: 0 }
.unseen { visibility: hidden }

/* Undo has no row of its own, which would push the main button down a phone's screen. */
.tools { container-type: inline-size; display: flex; gap: 0.5rem }
.looks { flex: 1; min-width: 0; display: flex; align-items: center; gap: 0.5rem }
.looks progress { flex: 1; min-width: 0 }
.looks small { white-space: nowrap }

/* The look's progress needs the room more than the icons do. */
@container (max-width: 21rem) {
  .tools :global(svg) { display: none }
}

.segmented { display: flex; width: 100% }
.segmented button { flex: auto }

/* Every pin has its room from the start. A page that got shorter would slide under the finger. */
.slots { display: grid; grid-template-rows: repeat(var(--slots), minmax(2.9rem, auto)) }

/* In one column, the words make room for the buttons. app.css adds up their heights. */
@media (max-width: 56rem) and (orientation: portrait), (max-width: 40rem) {
  .brief { display: flex; flex-flow: wrap; align-items: baseline; gap: 0 0.6rem }
  hgroup.brief h2 { font-size: 1rem }
  .layers { margin: 0; font-size: 0.875rem; line-height: 1.25 }
  .answer { margin-top: 0.3rem }
}
