.dancer { pointer-events: none }
.tutu { fill: var(--ribbon) }
.frill { fill: none; stroke: var(--ribbon); stroke-width: 6; stroke-linecap: round; stroke-dasharray: 0 1; opacity: 0.7 }
.bodice { fill: #fff8f0 }
text { fill: var(--night); font-size: 12px; font-weight: 700; text-anchor: middle; dominant-baseline: central }
