.wobble { flex: none }
.wobble > :global(button) { min-height: 1.75rem }

/* On a phone, a wider list would lie over Begin, and a double press would begin a trial. */
.wobble :global([role="menu"]) { min-width: 5.5rem }

b { color: var(--gold) }
p { margin: 0; line-height: 1.45 }
