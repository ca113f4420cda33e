path, circle { fill: none; stroke-linecap: round; stroke-linejoin: round }
.cabinet { fill: #121c36; stroke: #9a6f42; stroke-width: 7 }
.wall { stroke: #66779f; stroke-width: 3 }
.art { stroke: #1b2a4f; stroke-width: 9 }
.star { fill: #3a5190 }
.name { fill: #4a63a8; font-size: 13px; font-weight: 800; letter-spacing: 2px; text-anchor: middle }
.sling { fill: #24355f; stroke: #c9cfdd; stroke-width: 3 }
.flipper { fill: #efe8d6; stroke: #b8503f; stroke-width: 3 }
.ramp-rails { stroke: #50699f; stroke-width: 22 }
.ramp { stroke: #1c2d55; stroke-width: 18 }
.guide { stroke: #7487b5; stroke-width: 2; stroke-dasharray: 0.5 7 }
.bumper {
  fill: #24355f;
  stroke: #c9cfdd;
  stroke-width: 3;
  stroke-dasharray: 8 5.09;
  stroke-linecap: butt;
}
.target { fill: #c9cfdd }
.hole { fill: #05070e; stroke: #50699f; stroke-width: 2 }
