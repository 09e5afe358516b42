.harvest { display: grid; gap: 1rem; text-align: center }
p { margin: 0; color: var(--faded-ink) }
h2 { margin: 0; font-size: 2.1rem }
.choices { display: flex; justify-content: center; gap: 0.5rem }
