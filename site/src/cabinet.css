/* A wooden case with a lamp over each globe. A row is a globe, its plank and its buttons. */
.cabinet {
  --globe: 8rem;
  --plank: 1.6rem;
  --headroom: 0.7rem;
  --tools: 2rem;
  --row: calc(var(--headroom) + var(--globe) + var(--plank) + var(--tools));
  display: flex;
  flex-direction: column;
  gap: 0;
  width: min(76rem, 100vw - 2.5rem);
  max-width: none;
  height: min(64rem, 100dvh - 2.5rem);
  max-height: none;
  padding: 0 0.8rem 0.8rem;
  overflow: hidden;
  border: 1px solid #8a623c;
  border-radius: 14px;
  background: linear-gradient(#4d301b, #301d11 5rem, #3d2616);
  color: var(--frost);
}

.cabinet::backdrop { background: #05070fd9 }

header { display: flex; align-items: center; gap: 0.5rem; margin: 0; padding: 0.7rem 0.3rem }
hgroup { display: flex; flex: 1; align-items: baseline; gap: 0.8rem; margin: 0; white-space: nowrap }
h2 { font-size: 1.6rem }
hgroup p.hint { color: #d9c3a0 }
.files { display: grid; grid-template-columns: 1fr 1fr; gap: 0.5rem }
.files button { height: 2.5rem; padding: 0 0.9rem }
.close { width: 2.5rem; height: 2.5rem; padding: 0 }

.case {
  display: grid;
  flex: 1;
  min-height: 0;
  margin: 0;
  overflow: hidden auto;
  border-radius: 6px;
  outline: none;
  background: #0d1328;
  box-shadow: 0 0 0 1px #e9c27355;
  overscroll-behavior: contain;
  scrollbar-color: #8a623c transparent;
  scrollbar-width: thin;
}

.bare { place-self: center; padding: 1.5rem; font-size: 1rem; text-align: center }

/* The planks are painted behind the grid, so they run on past the last globe. */
.case :global(ul.sortable) {
  --top: calc(var(--headroom) + var(--globe));
  --edge: calc(var(--top) + var(--plank));
  display: grid;
  grid-template-columns: repeat(auto-fill, minmax(calc(var(--globe) + 0.75rem), 1fr));
  grid-auto-rows: var(--row);
  align-content: start;
  gap: 0;
  margin: 0;
  padding: 0 0.25rem;
  background: linear-gradient(
    #0d1328,
    #1b2548 var(--top),
    #b98852 var(--top),
    #5f3d23 calc(var(--top) + 3px),
    #3a2416 var(--edge),
    #04060d var(--edge),
    #0d1328
  ) 0 0 / 100% var(--row);
}

.case :global(.sortable-row) {
  position: relative;
  display: block;
  min-width: 0;
  margin: 0;
  padding: 0;
  border: 0;
  background: none;
}

.case :global(.sortable-handle) {
  position: absolute;
  z-index: 1;
  top: 0;
  left: 0;
  border: 0;
  outline-offset: -2px;
  background: radial-gradient(circle, var(--dim) 1.1px, transparent 1.5px) 0 0 / 5px 5px content-box;
  width: 30px;
  height: 35px;
  padding: 10px;
}

.exhibit { position: relative }

.choice, .choice:enabled:hover {
  display: block;
  width: 100%;
  height: auto;
  padding: var(--headroom) 0 0;
  border: 0;
  border-radius: 6px;
  outline-offset: -2px;
  background: radial-gradient(closest-side, var(--lamp, #9db8ff1f), transparent) 50% 0 / 100% 90% no-repeat;
  box-shadow: none;
}

.choice:hover, .choice[aria-current] { --lamp: #ffd98a66 }
.choice :global(canvas) { width: var(--globe); margin: 0 auto; transition: translate 0.15s }
.choice:hover :global(canvas) { translate: 0 -3px }

.label {
  display: block;
  padding: 2px 0.3rem 0;
  overflow: hidden;
  color: #f3e4c6;
  font: italic 0.9rem / calc(var(--plank) - 2px) var(--serif);
  text-overflow: ellipsis;
  white-space: nowrap;
}

[aria-current] .label { color: var(--brass); font-weight: 700 }

.damaged, .unread {
  position: absolute;
  top: 1.9rem;
  left: 50%;
  padding: 0 0.4rem;
  border-radius: 1rem;
  background: #0a0e1dd9;
  color: #ffb199;
  font-size: 0.7rem;
  white-space: nowrap;
  translate: -50%;
  pointer-events: none;
}

.tools { display: flex; justify-content: center }

.tools button, .rename {
  width: 2.25rem;
  height: var(--tools);
  min-height: 0;
  padding: 0;
  border-color: transparent;
  outline-offset: -2px;
  background: none;
  box-shadow: none;
}

/* A fourth button wouldn't fit under the plank, so this one has the corner across from the handle. */
.rename { position: absolute; top: 0; right: 0; height: 2.25rem }
.rename :global(svg) { width: 0.8rem; height: 0.8rem }

/* The buttons stay in the shadow of the plank until they're wanted. */
.tools button, .rename, .case :global(.sortable-handle) { opacity: 0.6; transition: opacity 0.15s }
.exhibit:is(:hover, :focus-within) :is(.tools button, .rename) { opacity: 1 }
.case :global(.sortable-handle:is(:hover, :focus)) { opacity: 1 }
.exhibit .tools button[aria-disabled="true"]:not(:focus-visible) { opacity: 0.15 }

@media (max-width: 36rem), (max-height: 30rem) {
  .cabinet {
    --globe: min(6.4rem, 33vw - 1.4rem);
    --tools: 2.25rem;
    width: 100vw;
    height: 100dvh;
    margin: 0;
    padding: 0 0.4rem 0.4rem;
    border: 0;
    border-radius: 0;
  }
}

@media (max-width: 40rem) {
  header { flex-wrap: wrap }
  .files { order: 1; width: 100% }
}
