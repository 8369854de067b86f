.tally { grid-area: tally; display: grid; gap: 0.55rem }

.at-adrift { --swatch: #f4f8ff }
.at-buildings { --swatch: var(--brass) }
.at-streets { --swatch: #6d9be6 }
.at-glass { --swatch: #d77fae }

.bar { display: flex; height: 0.4rem; overflow: hidden; border-radius: 1rem; background: var(--line) }
.bar span { background: var(--swatch); transition: width 0.2s linear }

dl { display: grid; grid-template-columns: 9fr 10fr; gap: 0.1rem 1.5rem; margin: 0; font-size: 0.85rem }
dl div { display: flex; align-items: center; gap: 0.45rem }
dl div::before { content: ""; width: 0.5rem; height: 0.5rem; border-radius: 50%; background: var(--swatch) }
dt { color: var(--dim); font: inherit }
dd { margin: 0 0 0 auto; font-variant-numeric: tabular-nums }
