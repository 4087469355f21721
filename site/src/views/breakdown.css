.breakdown {
  display: grid;
  grid-template-columns: repeat(auto-fit, minmax(min(100%, 18rem), 1fr));
  gap: 1.25rem;
}

section, details {
  padding: 1.1rem 1.25rem;
  border: 1px solid var(--line);
  border-radius: 0.75rem;
  background: var(--card);
}

details { padding-block: 0.25rem; overflow-wrap: normal }
.note { margin-top: 1.25rem; line-height: 1.5 }
h3 { margin: 0; font-size: 1.25rem }
h4 { margin: 0.9rem 0 0.2rem; font-size: 0.9rem }
p { margin: 0.1rem 0 0; color: var(--dusk); font-size: 0.875rem }

.bar {
  display: grid;
  grid-template-columns: 5rem 1fr 4.75rem;
  gap: 0.5rem;
  align-items: center;
  color: var(--dusk);
  font-size: 0.8rem;
}

.track { height: 0.55rem; overflow: hidden; border-radius: 1rem; background: #fbf1dc1f }
.track.unused { border: 1px dashed var(--line); background: none }
.track i { display: block; height: 100%; background: var(--gold) }
.bar + .bar i { background: #8fc0ea }
.count { color: var(--cream); font-variant-numeric: tabular-nums; text-align: right }

@media (width < 20rem) {
  section, details { padding-inline: 0.6rem }
  .bar { grid-template-columns: 1fr auto; row-gap: 0.1rem; margin-bottom: 0.4rem }
  .track { grid-column: 1 / -1; order: 1 }
}
