.replay { pointer-events: none }
.trail {
  fill: none;
  stroke: #ffffff30;
  stroke-width: 3;
  stroke-linecap: round;
  transition: stroke .3s;
}
.trail.reached { stroke: #ffffffc0 }
.steel { fill: #b9c1d0; stroke: #39415a; filter: drop-shadow(0 0 6px #fff) }

.flash {
  fill: var(--hue);
  fill-opacity: .3;
  stroke: var(--hue);
  stroke-width: 2.5;
  transform-box: fill-box;
  transform-origin: center;
}
.flash.is-miss { fill: none; stroke-width: 4; stroke-dasharray: 7 6 }

@media (prefers-reduced-motion: no-preference) {
  .flash { animation: flash .6s ease-out }
}

@keyframes flash { from { scale: 2.4; fill-opacity: .9 } }
