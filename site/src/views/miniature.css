svg { display: block; width: 100% }
rect { fill: var(--muted); stroke: var(--input); stroke-width: 2 }
.center-line { stroke: var(--input); stroke-width: 2; stroke-dasharray: 24 10 4 10 }
polyline { fill: none; stroke: var(--ribbon); stroke-width: 9; stroke-linecap: round; stroke-linejoin: round }
.faint { stroke-width: 5; opacity: 0.35 }
text { text-anchor: middle; dominant-baseline: central }
.audience { fill: var(--muted-foreground); font-size: 32px }
.mark circle { fill: var(--ribbon) }
.mark text { fill: var(--card); font-size: 40px; font-weight: 700 }
.mark .aside { fill: var(--ribbon) }
.mark line { stroke: var(--ribbon); stroke-width: 4 }
.ring { fill: none; stroke: var(--foreground); stroke-width: 6 }
.ring line { stroke-width: 4 }
.hold { fill: var(--foreground); font-size: 40px; font-weight: 700 }

/* A pale edge sets these off from any mark or curve that's under them. */
.hold, .aside { stroke: var(--muted); stroke-width: 10; stroke-linejoin: round; paint-order: stroke }
