/* Its height is fixed, so that the controls below it stay put while a curve is dragged. */
.verdict {
  display: flex;
  gap: 0.7rem;
  min-height: 6.6rem;
  padding: 0.7rem 0.9rem;
  border-radius: 12px;
  background: var(--success-soft);
  color: var(--success);
}

.verdict.pending { background: var(--secondary); color: var(--foreground) }
.verdict.clash { background: var(--destructive-soft); color: var(--destructive) }
.verdict > :global(svg) { flex: none; width: 1.3rem; height: 1.3rem; margin-top: 0.1rem }
h2 { margin: 0 0 0.1rem; font-size: 1.15rem; color: inherit }
.verdict :global(p) { margin: 0; font-size: 0.85rem; line-height: 1.4; color: var(--foreground) }
.verdict :global(.link) { font: inherit }
.verdict .hint { color: var(--muted-foreground) }
