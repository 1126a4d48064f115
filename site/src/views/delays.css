.delays { display: grid; grid-template-columns: repeat(4, 1fr); gap: 0.3rem }

.tile {
  position: relative;
  display: grid;
  gap: 0;
  justify-items: center;
  min-width: 0;
  padding: 0.25rem 0;
  border: 1px solid color-mix(in srgb, var(--success) 45%, transparent);
  border-radius: 8px;
  background: var(--success-soft);
  color: var(--success);
  line-height: 1.2;
  cursor: pointer;
}

.tile small { font-size: 0.7rem; color: inherit; white-space: nowrap }
.tile:hover { border-color: var(--success) }

.tile[aria-disabled="true"] {
  border-color: transparent;
  background: var(--secondary);
  color: var(--muted-foreground);
  opacity: 1;
  cursor: not-allowed;
}

.tile[aria-disabled="true"] strong { font-weight: 450 }
.tile[aria-pressed="true"] { background: var(--success); color: var(--background) }

.tile[aria-pressed="true"][aria-disabled="true"] {
  border-color: var(--destructive);
  background: var(--destructive-soft);
  color: var(--destructive);
}

.best::after { content: "★"; position: absolute; top: 0.1rem; right: 0.35rem; font-size: 0.75rem }
.advice { margin: 0.5rem 0 0; font-size: 0.85rem }
