.atlas {
  display: grid;
  grid-template-columns: 100%;
  gap: 1.5rem;
  max-width: 84rem;
  margin: 0 auto;
  padding: 1rem 1.5rem 3rem;
}

.toolbar { display: flex; flex-wrap: wrap; gap: 0.5rem 1rem; align-items: center; justify-content: center }
.toolbar select { width: auto; min-width: 0; max-width: 100% }
.toolbar .choices { margin: 0 }

/* This leaves room for three lines of text, so the buttons below stay put as the crowding changes. */
header { max-width: 50rem; min-height: 7.75rem; margin: 0 auto; text-align: center }
h2 { margin: 0 0 0.4rem; font-size: clamp(1.6rem, 4vw, 2.4rem); line-height: 1.15 }
header p { margin: 0; color: var(--dusk); font-size: 1.05rem; text-wrap: balance }

.maps {
  display: grid;
  grid-template-columns: 1fr 15rem 1fr;
  gap: 1.75rem;
  align-items: center;
}

figure { margin: 0 }
.dish { position: relative; filter: drop-shadow(0 0.75rem 1rem #0008) }

.region {
  position: absolute;
  width: 10.5%;
  aspect-ratio: 1;
  translate: -50% -50%;
  border-radius: 50%;
}

.region:hover { outline: 2px solid var(--ink) }

.key { display: grid; gap: 1.75rem }
.key .primary { height: 2.75rem; border-radius: 2rem; font-size: 1rem; font-weight: 700 }
.choices { display: flex; flex-wrap: wrap; gap: 0.25rem; margin-top: 0.5rem }
.choices button { flex: auto; padding-inline: 0.4rem }
.choices [aria-pressed="true"] { background: var(--cream); color: var(--ink) }

.legend { color: var(--dusk); font-size: 0.85rem }
.ramp { display: flex; height: 0.9rem; margin-top: 0.5rem; overflow: hidden; border-radius: 0.25rem }
.ramp i { flex: 2 }
.ramp i:first-child, .ramp i:last-child { flex: 1 }
.ramp i:nth-child(4) { border-left: 3px solid var(--ink) }
.ends { display: flex; justify-content: space-between; margin: 0.2rem 0 0.9rem }

ul { display: grid; gap: 0.6rem; margin: 0; padding: 0; list-style: none }
li { display: flex; gap: 0.6rem; align-items: center; line-height: 1.3 }
li i { flex: none; width: 1.5rem; height: 1.5rem; border-radius: 0.25rem }
.reach { background: linear-gradient(#f6a97f 42%, var(--ink) 0 58%, #8fc0ea 0) }
.baseline { background: linear-gradient(#de604f 36%, var(--ink) 0 42%, #ffd21f 0 58%, var(--ink) 0 64%, #de604f 0) }
.bare { background: #fffaf0 }
.sounding { background: radial-gradient(white 22%, #2753b8 26%) }

@media (max-width: 56rem) {
  .atlas { padding-inline: 1rem }
  .maps { grid-template-columns: repeat(auto-fit, minmax(min(100%, 18rem), 1fr)) }
  .key { display: contents }
  .key > * { grid-column: 1 / -1; order: -1; justify-self: center; width: min(100%, 22rem) }
  .key > .legend { order: 1 }
}
