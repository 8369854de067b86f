@import "stet/look";

@palette { color: #e9c273; gray: cool }

:root {
  --serif: Georgia, "Times New Roman", serif;
  --brass: #e9c273;
  --frost: #eef3ff;
  --dim: #a3afcc;
  --line: #ffffff24;
  --radius: 10px;
}

body {
  background:
    radial-gradient(ellipse 55% 70% at 66% 45%, #232f57, transparent) no-repeat,
    #0a0e1d;
}

/* The globe fills the right of the window, and everything else goes down the left. */
main {
  display: grid;
  grid-template:
    ". globe" 1fr
    "title globe"
    "moves globe"
    "tally globe"
    "shelf globe"
    "sharing globe"
    ". globe" 1fr
    / 21rem minmax(0, 1fr);
  gap: 1.25rem 1rem;
  max-width: 100rem;
  min-height: 100dvh;
  margin: 0 auto;
  padding: 0 0 0 clamp(1.25rem, 5vw, 6rem);
  background: none;
  color: var(--frost);
}

#globe {
  grid-area: globe;
  position: sticky;
  top: 0;
  width: 100%;
  height: 100dvh;
  cursor: grab;
  touch-action: none;
  user-select: none;
}

#globe.held { cursor: grabbing }

button { border: 1px solid var(--line); background: #ffffff0d }
button:enabled:hover { border-color: var(--brass); background: #e9c2731a }
button svg { color: var(--brass) }

header { grid-area: title; display: grid; gap: 1.25rem }
h1 { margin: 0; font: 400 1.75rem/1.05 var(--serif) }
h1 em { display: block; color: var(--brass); font-size: 3.25rem }
h2 { margin: 0; color: var(--brass); font: italic 1.1rem var(--serif); letter-spacing: 0 }

.naming { display: grid; grid-template-columns: minmax(0, 1fr) auto; align-items: end; gap: 0.5rem }
.naming label { color: var(--dim); font-size: 0.85rem; font-weight: 400 }
.naming input { height: 3rem; background: #00000040; color: var(--frost); font: italic 1.4rem var(--serif) }
.naming button { width: 3rem; height: 3rem; padding: 0 }

.moves { grid-area: moves; display: grid; gap: 0.75rem }
.moves > div { display: grid; grid-template-columns: repeat(3, 1fr); gap: 0.5rem }

.moves button {
  flex-direction: column;
  gap: 0.35rem;
  height: auto;
  padding: 0.7rem 0;
}

:is(.moves, .naming) svg { width: 1.4rem; height: 1.4rem }
.hint { margin: 0; color: var(--dim); font-size: 0.85rem }
@media (hover: none) { .keys { display: none } }

.currents { display: flex; align-items: center; gap: 0.9rem; min-height: 1.5rem; margin: 0 }
.currents span { display: flex; align-items: center; gap: 0.3rem }
.currents span::before { content: ""; width: 1.25rem; border-top: 2px solid }
.currents svg { width: 1rem; height: 1rem }
.clockwise { color: #ffcf70 }
.counterclockwise { color: #6fe0ff }

.sharing { grid-area: sharing; display: grid; grid-template-columns: 1fr 1fr; gap: 0.5rem }

/* A name may be of any length, and mustn't push Undo off the screen. */
.toast > span { max-height: 7.5em; overflow-y: auto; overflow-wrap: anywhere }

@media (max-height: 46rem) {
  main { row-gap: 0.8rem }
  header { gap: 0.6rem }
  h1 em { display: inline; font-size: inherit }
}

@media (max-width: 36rem), (orientation: portrait) {
  body { background: radial-gradient(ellipse 90% 22rem at 50% 22rem, #232f57, transparent) no-repeat, #0a0e1d }

  main {
    grid-template: "title" "globe" "moves" "tally" "shelf" "sharing" / minmax(0, 1fr);
    align-content: start;
    padding: 1rem max(1rem, 50vw - 19rem) 2rem;
    overflow-x: clip;
  }

  /* The globe is larger if a shake may take it a little way off the screen. */
  #globe {
    position: static;
    justify-self: center;
    width: 114vw;
    max-width: none;
    height: min(114vw, 66svh);
    margin: -1rem 0;
  }

  header { gap: 0.75rem }
  h1 em { display: inline; font-size: inherit }
}
