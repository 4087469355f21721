.pages { display: grid; gap: 0.6rem }
h2, h3, p, ul { margin: 0 }
h2 { font-size: 1.6rem; outline: none }
h3 { font-size: 1.2rem }
ul { padding-left: 1.2rem }
li::marker { color: var(--gold) }
button { justify-self: end }
