svg { display: block; width: 100%; min-width: 14rem; max-width: 34rem }
.tape { fill: var(--ribbon); opacity: 0.3 }
.tooth { fill: var(--ribbon) }
.tooth rect { opacity: 0.82 }
text { font-size: 10.5px; font-weight: 600; text-anchor: middle }
.playhead { stroke: var(--foreground); stroke-width: 1.5 }
