.pin { display: inline-flex; align-items: center; gap: 0.1rem }
.pin :global(input) { width: 4rem; min-height: 1.8rem; height: 1.8rem; padding: 0 0.45rem; font-variant-numeric: tabular-nums }
.pinned :global(input) { font-weight: 700 }
button { color: var(--muted-foreground) }
.pinned button { background: none; color: var(--primary-text) }
.pinned :global(svg) { fill: currentColor }
