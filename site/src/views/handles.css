.handle { cursor: grab; outline: none; transition: opacity 0.3s }
rect { fill: var(--night); stroke: var(--ribbon); stroke-width: 2 }
text { fill: var(--ribbon); font-size: 13px; font-weight: 650; text-anchor: middle; dominant-baseline: central }

.handle:is(:hover, :focus-visible) .grip > rect { stroke: white; stroke-width: 3 }
.handle[aria-pressed="true"] .grip > rect { fill: white; stroke-width: 4 }
.handle[aria-pressed="true"] .grip > text { fill: var(--night) }

.flag { pointer-events: none }
.flag rect { fill: var(--ribbon); stroke: none }
.flag text { fill: var(--night) }

@media (max-width: 40rem) {
  .grip { scale: 1.65 }
}
