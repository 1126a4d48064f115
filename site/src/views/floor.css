/* The stage and its controls fit the window's height. Only the width is set, since the pointer's
   place is worked out from it. */
.floor {
  display: block;
  width: min(100%, max(30rem, (100vh - 11.5rem) * 1000 / 620));
  margin-inline: auto;
  user-select: none;
  touch-action: none;
}

.playing:not(:hover) :global(.handle) { opacity: 0.2 }
text { text-anchor: middle; dominant-baseline: central; font-weight: 650 }

.curve, .footfalls, .arrow { fill: none; stroke: var(--ribbon); stroke-linecap: round; stroke-linejoin: round }
.curve { stroke-width: 2; opacity: 0.5 }
.arrow { stroke-width: 2.5; pointer-events: none }
.chosen .curve { stroke-width: 3; opacity: 0.9 }
.reach { fill: none; stroke: transparent; stroke-width: 26; cursor: grab }
.file:hover .curve { opacity: 1 }
.footfalls { stroke-width: 6; opacity: 0.75; pointer-events: none }
.chosen .footfalls { stroke-width: 8; opacity: 1 }
.file .footfalls.too-long { stroke: var(--clash); stroke-width: 11; opacity: 1 }

.drawing, .drawing .reach { cursor: crosshair }
.stroke { fill: none; stroke: white; stroke-width: 4; stroke-linecap: round; stroke-linejoin: round }

.crossing { color: var(--clear); pointer-events: none }
.crossing.clash { color: var(--clash) }
.crossing circle { fill: currentColor; fill-opacity: 0.14; stroke: currentColor; stroke-width: 1.5 }
.crossing.clash circle { stroke-width: 2.5; stroke-dasharray: 5 4 }
.crossing text { fill: currentColor; font-size: 17px; translate: 0 -4px }

@media (max-width: 40rem) {
  .floor { --label-size: 24px }
  .crossing text { font-size: 30px; translate: 0 -12px }
}
