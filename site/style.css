@import "stet/look";

@palette { color: #f2b84b; gray: warm }

:root {
  color-scheme: dark;
  --font-heading: "Iowan Old Style", "Palatino Linotype", Palatino, Georgia, serif;
  --font-size: 15px;
  --radius: 10px;
  --straw: #ffd866;
  --night: #0f1830;
  --clockwise: #ff8f6b;
  --counterclockwise: #5fdcd4;
  --backdrop: radial-gradient(120% 90% at 30% 20%, #2b2019, #16110e) fixed;
}

body { background: var(--backdrop) }

/* The yard is as large as the window allows, with the header and the panel beside it. */
main {
  --yard-size: min(100dvh - 3rem, max(100vw - 30rem, 46vw), 64rem);
  display: grid;
  grid-template: "stage header" auto "stage panel" 1fr / var(--yard-size) minmax(0, 24rem);
  gap: 1.25rem min(2.5rem, 3vw);
  justify-content: center;
  padding: max(1.5rem, (100dvh - var(--yard-size)) / 2) 1.5rem 1.5rem;
}

main > header { grid-area: header; display: grid; gap: 0.6rem }
main > header .row { gap: 0.25rem }
h1 { flex: 1; margin: 0; font: italic 600 1.9rem / 1.1 var(--font-heading) }

.stage {
  grid-area: stage;
  position: sticky;
  top: 1.5rem;
  align-self: start;
  aspect-ratio: 1;
  border-radius: 12px;
  background: var(--night);
  box-shadow: 0 20px 60px rgb(0 0 0 / 0.5);
}

.stage canvas {
  position: absolute;
  inset: 0;
  width: 100%;
  height: 100%;
  border-radius: inherit;
}

.earth { transition: opacity 0.9s }
.night .earth { opacity: 0.13 }
.stage .pinning { cursor: crosshair; touch-action: none }

.panel {
  grid-area: panel;
  display: flex;
  flex-direction: column;
  gap: 1rem;
}

.panel hgroup p {
  color: var(--straw);
  font-size: 0.75rem;
  font-weight: 600;
  letter-spacing: 0.1em;
  text-transform: uppercase;
}

.panel h2 { font: 600 2.1rem / 1.15 var(--font-heading) }
.lead { font-size: 1.1rem; line-height: 1.5 }
.large { min-height: 3rem; font-size: 1.05rem; font-weight: 600 }
.choices { display: flex; gap: 0.5rem }
.choices button { flex: 1 }
.hint { color: var(--muted-foreground) }
.notice { color: var(--straw); font-weight: 600 }

/* These lie on one another, so whichever shows, the buttons below stay where they are. */
.layers { display: grid; margin-bottom: 0.7rem }
.layers p { grid-area: 1 / 1; margin: 0 }
.unseen { visibility: hidden }

/* The switch and the button stay in sight as one piece, so neither can cover the other, and the
   page needn't scroll when the button takes the focus. */
.onward {
  position: sticky;
  bottom: 0;
  display: grid;
  gap: 1rem;
  margin-block: -0.5rem;
  padding-block: 0.5rem;
  background: var(--backdrop);
}

/* Undo has no row of its own, which would push the main button down a phone's screen. */
.tools { container-type: inline-size; display: flex; gap: 0.5rem }
.looks { flex: 1; min-width: 0; display: flex; align-items: center; gap: 0.5rem }
.looks progress { flex: 1; min-width: 0 }
.looks small { white-space: nowrap }

/* The look's progress needs the room more than the icons do. */
@container (max-width: 21rem) {
  .tools svg { display: none }
}

.segmented { display: flex; width: 100% }
.segmented button { flex: auto }

.clockwise { --spin: var(--clockwise) }
.counterclockwise { --spin: var(--counterclockwise) }
.spin { display: inline-flex; color: var(--spin) }

.rows { margin: 0; padding: 0; list-style: none; outline: none }

.rows li {
  display: flex;
  align-items: center;
  gap: 0.65rem;
  min-height: 2.6rem;
  margin: 0;
  border-bottom: 1px solid rgb(255 240 215 / 0.1);
}

/* Every pin has its room from the start. A page that got shorter would slide under the finger. */
.slots { display: grid; grid-template-rows: repeat(var(--slots), minmax(2.9rem, auto)) }

.rows small { display: block; color: var(--muted-foreground); line-height: 1.3 }
.rows b { font-variant-numeric: tabular-nums }
.rows .spin { justify-content: center; width: 1.5rem }
.rows .total { border: 0; font-weight: 600 }
.loss { color: #ff9d94 }
.grow { flex: 1; padding-block: 0.35rem }

.pin {
  flex: none;
  width: 1.5rem;
  border-radius: 50%;
  background: var(--spin);
  color: #1a130e;
  font-weight: 700;
  line-height: 1.5rem;
  text-align: center;
}

@media (max-width: 56rem) and (orientation: portrait), (max-width: 40rem) {
  main {
    grid-template: "header" "stage" "panel" / minmax(0, 40rem);
    gap: 0.4rem;
    padding: 0 0.75rem 2rem;
  }

  main > header { gap: 0 }

  /* A short window limits the yard too, since all of it has to be in sight during a look. */
  .stage {
    position: relative;
    top: 0;
    justify-self: center;
    width: min(100%, 100svh - var(--beside-yard, 1.5rem));
    box-shadow: none;
  }

  h1 { font-size: 1.4rem }
  .panel { gap: 0.7rem }
  .panel h2 { font-size: 1.6rem }

  /* While pinning, the words make room for the buttons. */
  .panel:has(.brief) { gap: 0.4rem }
  .brief { display: flex; flex-flow: wrap; align-items: baseline; gap: 0 0.6rem }
  .panel .brief h2 { font-size: 1rem }
  .brief + .hint { margin: 0; font-size: 0.875rem; line-height: 1.25 }
  .segmented + .large { margin-top: 0.3rem }

  .way-back, .choices {
    position: sticky;
    bottom: 0.75rem;
    box-shadow: 0 0.5rem 0.4rem 0.7rem #16110e;
  }

  .choices { background: #16110e }
}

/* An upright phone shows the header, the yard and all the buttons for pinning at once. A trial's
   heading can take a second line. */
@media (orientation: portrait) and (min-height: 40rem) {
  main { --beside-yard: 19.25rem }
  main:has(.tally) { --beside-yard: 20.5rem }
}
