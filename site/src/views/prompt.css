/* Its height is fixed, so that the stage doesn't move under the pointer when a mark is chosen. */
.prompt { display: flex; align-items: center; gap: 0.5rem; height: 3rem; padding: 0.4rem 1rem 0; font-size: 0.875rem }
p { flex: 1; margin: 0; line-height: 1.25; color: var(--muted-foreground) }
b { color: var(--foreground) }

@media (max-width: 40rem) {
  .prompt { font-size: 0.78rem }
}
