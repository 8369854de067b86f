.shelf { grid-area: shelf; display: grid; gap: 0.25rem }
.heading { display: flex; align-items: center; justify-content: space-between }
.actions { display: grid; grid-template-columns: 1fr 1fr; gap: 0.5rem; margin-top: 0.5rem }

/* The plank is a band of wood along the bottom, with the names written on its edge. */
.plank {
  display: flex;
  min-height: 5.75rem;
  margin: 0;
  padding: 0;
  overflow-x: auto;
  border-radius: 0 0 4px 4px;
  background: linear-gradient(#a8794a, #5a3a22 12%, #3a2416) 0 4.35rem / 100% 1.4rem no-repeat;
  list-style: none;
  scrollbar-width: thin;
}

p.plank { align-items: center; justify-content: center; padding-bottom: 1.4rem }
li { margin: 0 }

a { display: block; width: 4.6rem; color: #ecdcc0; text-decoration: none; outline-offset: -2px }
a[aria-current] { color: var(--brass); font-weight: 700 }

a :global(canvas) { width: 4.4rem; margin: 0 auto; transition: translate 0.15s }
a:hover :global(canvas) { translate: 0 -3px }

span {
  display: block;
  padding: 0 0.15rem;
  overflow: hidden;
  font-size: 0.7rem;
  line-height: 1.35rem;
  text-align: center;
  text-overflow: ellipsis;
  white-space: nowrap;
}
