@import "stet/look";

@palette { color: #7a3b8f; gray: warm }

:root {
  --font-heading: "Iowan Old Style", "Palatino Linotype", Palatino, Georgia, serif;
  --night: #191320;
  --clear: light-dark(#1c7a54, #8fe3bd);
  --clash: light-dark(#c4281c, #ff6a55);
}

/* Whatever belongs to a file takes its color from --ribbon. */
.ribbon-rose { --ribbon: light-dark(#bd3572, #ff9cc6) }
.ribbon-gold { --ribbon: light-dark(#946200, #f5c95c) }
.ribbon-jade { --ribbon: light-dark(#0b7a78, #62d9d2) }
.ribbon-iris { --ribbon: light-dark(#5b4fd0, #b3adff) }

.app { max-width: 100rem; margin-inline: auto; padding: 0 1.25rem 3rem }

.app > header {
  display: flex;
  flex-wrap: wrap;
  align-items: center;
  gap: 0.5rem 1.5rem;
  padding-block: 0.7rem;
}

h1 { margin: 0; font-size: 1.4rem; font-weight: 600 }
h1 i { font-weight: 400; color: var(--muted-foreground) }

.theater {
  grid-area: theater;
  border-radius: 14px;
  color: var(--foreground);
  background: radial-gradient(ellipse at 50% 100%, #33243f, var(--night) 75%);
}

.studio {
  display: grid;
  grid-template: "theater desk" auto "crossings desk" 1fr / minmax(0, 1fr) 23rem;
  gap: 0.6rem 1.25rem;
  align-items: start;
}

.crossings { grid-area: crossings; min-width: 0 }
.desk { grid-area: desk; display: grid; gap: 0.8rem; min-width: 0 }
.desk [role="tabpanel"] { display: grid; gap: 0.8rem; padding-top: 0.7rem }
.fields { display: grid; grid-auto-flow: column; grid-auto-columns: minmax(0, 1fr); gap: 0.5rem }
.fields.two-by-two { grid-template-rows: auto auto }
.toolbar { --gap: 0.25rem }

h2 { margin: 0 0 0.5rem; font-size: 1.1rem; font-weight: 600 }
h2 small { margin-left: 0.3rem; font: 400 0.8rem var(--font-sans); color: var(--muted-foreground) }

.dot { white-space: nowrap }

.dot::before {
  content: "";
  display: inline-block;
  width: 0.65em;
  height: 0.65em;
  margin-right: 0.4em;
  border-radius: 50%;
  background: var(--ribbon);
  print-color-adjust: exact;
}

@media (max-width: 60rem) {
  .app { padding-inline: 0.6rem }
  .studio { grid-template: "theater" "desk" "crossings" / minmax(0, 1fr) }
}

@media (max-width: 40rem) {
  .app > header { justify-content: space-between; gap: 0.4rem 0.5rem }
  h1 { font-size: 1.2rem }
  h1 i { display: none }
  .toolbar { width: 100%; justify-content: space-between }
}

@media print {
  .app { padding: 0 }
  .app > header { display: none }
}
