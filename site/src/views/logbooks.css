.current { max-width: 100%; height: auto; min-height: 1.75rem; justify-self: start; white-space: normal }
.current span { min-width: 0; text-align: left }

.sheet { display: grid; grid-template-columns: 100%; gap: 0.75rem }
h2, p { margin: 0 }
h2 { font-size: 1.6rem }
p:not(.alert), small { color: var(--dusk); font-size: 0.85rem }
.actions { display: flex; flex-wrap: wrap; gap: 0.5rem }

ul { display: grid; grid-template-columns: 100%; gap: 0.25rem; margin: 0; padding: 0; outline: none }
li { display: flex; align-items: center; gap: 0.25rem }

.entry {
  flex: 1;
  display: grid;
  grid-template-columns: 100%;
  gap: 0;
  min-width: 0;
  padding: 0.35rem 0.6rem;
  border-left: 3px solid transparent;
  border-radius: 0.25rem;
  text-align: left;
}

.entry:hover { background: var(--secondary) }
.entry[aria-current="true"] { border-color: var(--gold); background: var(--secondary) }

@media (width < 20rem) {
  li { flex-wrap: wrap; justify-content: end }
  .entry { flex-basis: 100% }
}
