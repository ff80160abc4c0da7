/* The yard is as large as the window allows, with the header and the panel beside it. */
main {
  --yard-size: min(100dvh - 3rem, max(100vw - 30rem, 46vw), 64rem);
  display: grid;
  grid-template: "stage header" auto "stage panel" 1fr / var(--yard-size) minmax(0, 24rem);
  gap: 1.25rem min(2.5rem, 3vw);
  justify-content: center;
  padding: max(1.5rem, (100dvh - var(--yard-size)) / 2) 1.5rem 1.5rem;
}

header { grid-area: header; display: grid; gap: 0.6rem }
header .row { gap: 0.25rem }
h1 { flex: 1; margin: 0; font: italic 600 1.9rem / 1.1 var(--font-heading) }

main :global(.stage) {
  grid-area: stage;
  position: sticky;
  top: 1.5rem;
  align-self: start;
  box-shadow: 0 20px 60px rgb(0 0 0 / 0.5);
}

.panel {
  grid-area: panel;
  display: flex;
  flex-direction: column;
  gap: 1rem;
}

.panel :global(hgroup p) {
  color: var(--straw);
  font-size: 0.75rem;
  font-weight: 600;
  letter-spacing: 0.1em;
  text-transform: uppercase;
}

.panel :global(h2) { font: 600 2.1rem / 1.15 var(--font-heading) }

/* A narrow window has one column. guessing.css and welcome.css change at the same sizes. */
@media (max-width: 56rem) and (orientation: portrait), (max-width: 40rem) {
  main {
    --kept-from-yard: 1.5rem;
    grid-template: "header" "stage" "panel" / minmax(0, 40rem);
    gap: 0.4rem;
    padding: 0 0.75rem 2rem;
  }

  header { gap: 0 }
  h1 { font-size: 1.4rem }

  /* A short window limits the yard too, since all of it has to be in sight during a look. */
  main :global(.stage) {
    position: relative;
    top: 0;
    justify-self: center;
    width: min(100%, 100svh - var(--kept-from-yard));
    box-shadow: none;
  }

  .panel { gap: 0.7rem }
  .panel.guessing { gap: 0.4rem }
  .panel :global(h2) { font-size: 1.6rem }
}

/* An upright phone shows the header, the yard and all the buttons for pinning at once, so the yard
   gets the height that these leave. They're what each part measures on a touch screen 360 wide, and
   layout.tests fails if the parts outgrow them. */
@media (orientation: portrait) and (min-height: 40rem) {
  main {
    --header-height: 4.25rem; /* The title's row is 2.75, and the ladder 1.5. */
    --words-height: 3.5rem; /* The yard's heading is 1.3, and two lines of hint 2.2. */
    --buttons-height: 8.5rem; /* Undo's row and the spins are 2.75 each, and the main button 3. */
    --gaps-height: 3rem; /* Six gaps of 0.4, and 0.3 above and below the main button. */
    --kept-from-yard: calc(
      var(--header-height) + var(--words-height) + var(--buttons-height) + var(--gaps-height)
    );
  }

  /* A trial's heading can take a second line. */
  main.in-trial { --words-height: 4.75rem }
}
