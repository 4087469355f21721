footer { display: flex; flex-wrap: wrap; gap: 0.75rem; align-items: center }
p { flex: 1 1 24rem; margin: 0; color: var(--dusk); font-size: 0.875rem }
