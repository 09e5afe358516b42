header { display: flex; align-items: center }
h1 { flex: 1; margin: 0; font-size: 1.6rem; white-space: nowrap; color: var(--royal) }
button { color: var(--ink) }
