.wobble { flex: none }
.wobble > :global(button) { min-height: 1.75rem }
b { color: var(--gold) }
p { margin: 0; line-height: 1.45 }
