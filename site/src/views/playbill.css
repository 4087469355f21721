.playbill, .narration, .progress {
  display: grid;
  gap: 1rem;
  align-content: start;
}

h2 { margin: 0; font-size: 2rem; line-height: 1.1 }
h3 { margin: 0; font-size: 1.5rem; color: var(--outcome, var(--cream)) }
p, ol { margin: 0; line-height: 1.45 }
ol { display: grid; gap: 0.5rem; padding-left: 1.3rem }
li::marker { color: var(--gold); font-weight: 700 }

.controls { display: flex; flex-direction: column; gap: 0.5rem; align-items: start }
.lead { font: italic 1.3rem / 1.25 var(--font-heading) }
.aside { color: var(--dusk); font-size: 0.875rem }

.progress { gap: 0.4rem; padding-bottom: 1rem; border-bottom: 1px solid var(--line) }
.progress p { color: var(--dusk); font-size: 0.8rem }
.pips { display: flex; gap: 3px }

.pips i {
  width: 11px;
  height: 11px;
  border: 1px solid #fbf1dc59;
  border-radius: 50%;
}

.pips .done { border-color: transparent; background: var(--outcome, var(--cream)) }
.pips [data-outcome="missed"] { clip-path: polygon(0 0, 60% 0, 40% 40%, 70% 60%, 50% 100%, 0 100%) }
.pips [data-outcome="wrong_suit"] { scale: 0.5 }

/* The height is held, so that the panel doesn't jump about at the edge of the player's eye. */
.narration { min-height: 19rem; gap: 0.75rem }
.narration button { justify-self: start }
.questions { font-size: 1.1rem }
.answered { color: var(--dusk); text-decoration: line-through }

@media (max-width: 56rem) {
  .playbill { grid-template-columns: auto 1fr; gap: 0.6rem 1rem; align-items: end }
  .controls { grid-column: 1 / -1; flex-flow: row wrap }
  .controls > :global(.wobble) { margin-left: auto }
  .progress { justify-items: end; padding: 0; border: 0 }
  .pips { gap: 2px }
  .pips i { width: 9px; height: 9px }
  h2 { font-size: 1.4rem }
  .narration { grid-column: 1 / -1; min-height: 9rem; gap: 0.5rem }
  ol { gap: 0.2rem }
}

@media (width < 20rem) {
  .playbill { grid-template-columns: 100% }
  .progress { justify-items: start }
}
