.floor { display: block; width: 100%; user-select: none; touch-action: none }
text { text-anchor: middle; dominant-baseline: central; font-weight: 650 }

.curve, .footfalls { fill: none; stroke: var(--ribbon); stroke-linecap: round; stroke-linejoin: round }
.curve { stroke-width: 2; opacity: 0.5 }
.chosen .curve { stroke-width: 3; opacity: 0.9 }
.footfalls { stroke-width: 6; opacity: 0.75 }
.chosen .footfalls { stroke-width: 8; opacity: 1 }
.file .footfalls.too-long { stroke: var(--clash); stroke-width: 11; opacity: 1 }

.crossing { color: var(--clear); pointer-events: none }
.crossing.clash { color: var(--clash) }
.crossing circle { fill: currentColor; fill-opacity: 0.14; stroke: currentColor; stroke-width: 1.5 }
.crossing.clash circle { stroke-width: 2.5; stroke-dasharray: 5 4 }
.crossing text { fill: currentColor; font-size: 17px; translate: 0 -4px }

.handle rect { fill: var(--night); stroke: var(--ribbon); stroke-width: 2 }
.handle text { fill: var(--ribbon); font-size: 13px }
.flag rect { fill: var(--ribbon); stroke: none }
.flag text { fill: var(--night) }

@media (max-width: 40rem) {
  .floor { --label-size: 24px }
  .grip { scale: 1.7 }
  .crossing text { font-size: 30px; translate: 0 -12px }
}
