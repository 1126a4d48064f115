.transport { display: flex; align-items: center; gap: 0.35rem; padding: 0 1rem 0.8rem }
.transport button { flex: none }

.play { width: 2.75rem; height: 2.75rem; border: none; border-radius: 50%; background: #fbeedd; color: var(--night) }
.play:hover { background: white }
.play :global(svg) { fill: currentColor }

.bar { position: relative; display: flex; flex: 1; min-width: 0; margin-inline: 0.5rem }
input[type="range"] { flex: 1; min-width: 0; margin-inline: 0; accent-color: #fbeedd }

.now { display: grid; flex: none; width: 6.2rem; margin: 0; line-height: 1.2; font-variant-numeric: tabular-nums }
.now strong { font: 600 1.2rem var(--font-heading) }
.now small { color: var(--muted-foreground) }
