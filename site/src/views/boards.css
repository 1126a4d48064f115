.wood { fill: light-dark(#faf6f0, #2a2233); stroke: light-dark(#b9aeb8, #54465f); stroke-width: 1.5 }
.grid { stroke: light-dark(#0000000f, #ffffff0d) }
.center-line { stroke: light-dark(#00000040, #ffffff38); stroke-dasharray: 14 6 2 6 }

.footlights {
  stroke: light-dark(#b9aeb8, #ffe2a8);
  stroke-width: 4;
  stroke-linecap: round;
  stroke-dasharray: 0 22;
}

text {
  fill: light-dark(#6b6070, #a99cb5);
  font-size: var(--label-size, 14px);
  letter-spacing: 0.08em;
  text-anchor: middle;
}
