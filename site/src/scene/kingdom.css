.drifting { transition: transform 1s ease-in-out }
.bobbing { animation: bob 3.5s ease-in-out infinite alternate }

.shadow {
  fill: rgb(26 14 92 / 0.52);
  stroke: #241c52;
  stroke-width: 3;
  stroke-linejoin: round;
}

@keyframes bob { to { transform: translateY(5px) } }
