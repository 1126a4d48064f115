label { min-width: 0; gap: 0.15rem; font-size: 0.8rem }
label :global(input) { min-width: 0; width: 100% }
.unit { flex: none; color: var(--muted-foreground); font-size: 0.75rem; font-weight: 400 }
