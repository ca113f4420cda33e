.traffic {
  fill: none;
  stroke: var(--hue);
  stroke-dasharray: 7 9;
  stroke-linecap: round;
  opacity: .85;
}

@media (prefers-reduced-motion: no-preference) {
  .traffic { animation: roll .9s linear infinite }
}

@keyframes roll { to { stroke-dashoffset: -16 } }
