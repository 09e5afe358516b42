.payment { pointer-events: none }
.coin { animation: fall 0.75s both }

@keyframes fall {
  0% { translate: var(--gate-x) var(--gate-y); scale: 0.3; animation-timing-function: ease-in }
  65% { translate: 0 0; scale: 1; animation-timing-function: ease-out }
  82% { translate: 0 -16px; scale: 0.5 1; animation-timing-function: ease-in }
  100% { translate: 0 0; scale: 1 }
}
