.theater {
  display: grid;
  grid-template: ". stage ." / 1fr auto 1fr;
  gap: 1rem;
  align-items: center;
  min-height: calc(100dvh - var(--marquee-height) - 0.5rem);
  padding: 0 1.5rem;
}

.theater > :global(.stage) { grid-area: stage }
.wing { grid-row: 1; width: 100%; max-width: 19rem }
.before { grid-column: 1; justify-self: end }

.after {
  grid-column: 3;
  display: grid;
  gap: 1.5rem;
  width: min(100%, 14rem, 30dvh);
  margin-left: 0.75rem;
  transition: opacity 0.25s;
}

/* The bright plates would pull the eye away from the stage. */
.dimmed { opacity: 0.12 }

figure { margin: 0 }

@media (max-width: 56rem) {
  .theater { display: flex; flex-direction: column; gap: 0.5rem; min-height: 0; padding: 0 0 1.5rem }

  /* The stage's size comes from 100vw, which may count the scrollbar's room too. */
  .theater > :global(.stage) { max-width: calc(100% - 0.25rem) }
  .wing { max-width: 34rem; padding: 0 1rem }
  .after { grid-template-columns: 1fr 1fr; width: 100%; max-width: 22rem; margin: 0 }
}

@media (max-width: 56rem) and (orientation: landscape) {
  .theater { flex-flow: row wrap; justify-content: center; padding-inline: 0.5rem }
  .before { flex: 1 1 16rem; max-width: 26rem; padding: 0 0.25rem }
  .after { flex: none }
}
