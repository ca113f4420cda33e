.playfield { display: block; width: 100%; overflow: visible }
.legend { justify-content: center; max-width: 18rem; margin: auto }

.lamp { cursor: pointer; outline: none }
.lamp text {
  fill: #10131c;
  font-size: 14px;
  font-weight: 700;
  text-anchor: middle;
  dominant-baseline: central;
  user-select: none;
}
.bulb { fill: var(--hue); filter: drop-shadow(0 0 7px var(--hue)) }
.halo { fill: transparent; stroke-width: 3 }

.is-sound .bulb { fill: #0b1122; stroke: #8596bf; stroke-width: 1.5; filter: none }
.is-sound text { fill: #d5dcee }

.lamp:hover .halo { stroke: #fff6 }
.lamp[aria-pressed="true"] .halo { stroke: #fff }
.lamp:focus-visible .halo { stroke: #fff; stroke-dasharray: 5 4 }
.lamp.faded { opacity: .35 }

.replay-bar { display: flex; align-items: center; gap: .4rem; font-size: .8rem }
.replay-bar span { flex: 1 }
