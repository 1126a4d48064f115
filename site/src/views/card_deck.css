.key { margin-block: 0.5rem 1rem }
.key p { flex: 1 1 20rem; margin: 0 }
.alert { margin-bottom: 1rem }
.deck { display: grid; grid-template-columns: repeat(auto-fill, minmax(18rem, 1fr)); gap: 1rem }

.dancer-card {
  padding: 0.7rem 0.9rem;
  border: 1px solid var(--border);
  border-top: 5px solid var(--ribbon);
  border-radius: 10px;
  background: var(--card);
  break-inside: avoid;
}

header { display: flex; align-items: center; gap: 0.6rem }
h2 { flex: none; margin: 0; font-size: 1.4rem; color: var(--ribbon) }
input { flex: 1; min-width: 0; border: none; border-bottom: 1px dotted var(--input); border-radius: 0; background: none; box-shadow: none }
.follows { margin: 0; font-size: 0.8rem; color: var(--muted-foreground) }

/* It has a border and no fill, since a printer may leave out backgrounds and colors. */
.unsafe {
  margin: 0.3rem 0;
  padding: 0.15rem 0.5rem;
  border: 2px solid;
  border-radius: 6px;
  color: var(--destructive);
  font-weight: 700;
  text-align: center;
}

ol { margin: 0.3rem 0 0; padding: 0; list-style: none }

li {
  display: grid;
  grid-template-columns: 4.6rem 1fr;
  align-items: baseline;
  margin: 0;
  padding: 0.3rem 0;
  border-top: 1px solid var(--border);
  font-size: 0.85rem;
  line-height: 1.3;
}

.count { font-size: 1rem; font-variant-numeric: tabular-nums }
.crosses :is(.count, .task) { color: var(--ribbon); font-weight: 600 }
.holds .task { font-weight: 700 }
small { font-size: 0.72rem; color: var(--muted-foreground) }

@media print {
  .key button { display: none }
  .deck { grid-template-columns: repeat(2, 1fr); gap: 0.5cm }
  .dancer-card { padding-block: 0.3rem }
  .dancer-card :global(svg) { width: 58%; margin-inline: auto }
  li { padding-block: 0.1rem; line-height: 1.2 }
  input::placeholder { color: transparent }
}
