/* It stands near the top, so that a phone's keyboard doesn't cover its buttons. */
.renaming {
  width: min(26rem, 100vw - 1.5rem);
  max-width: none;
  margin: clamp(0.5rem, 30dvh - 9rem, 9rem) auto auto;
  padding: 1rem;
  border: 1px solid #8a623c;
  border-radius: 14px;
  background: linear-gradient(#4d301b, #301d11);
  color: var(--frost);
}

.renaming::backdrop { background: #05070f99 }

form { display: grid; grid-template-columns: minmax(0, 1fr); gap: 0.6rem }
h2 { overflow: hidden; font-size: 1.3rem; text-overflow: ellipsis; white-space: nowrap }
input { height: 3rem; background: #0d1328; color: var(--frost); font: italic 1.3rem var(--serif) }

/* A name may be of any length, and mustn't push the buttons off the screen. */
p { max-height: 4.5em; margin: 0; overflow-y: auto; color: #ffb199; overflow-wrap: anywhere }

footer { display: grid; grid-template-columns: 1fr 1fr; gap: 0.5rem; margin: 0; padding: 0; border: 0 }
footer button { height: 2.75rem }
.save, .save:enabled:hover { border-color: var(--brass); background: var(--brass); color: #301d11 }
