.crossings :global(.teeth) { width: 100%; padding-block: 0.5rem }
.two-lines { display: grid; justify-items: start; line-height: 1.35 }
.gap { justify-items: end }
button, small { white-space: nowrap; font-size: 0.8rem; font-weight: 400 }

@media (max-width: 40rem) {
  .crossings :global(.teeth) { grid-column: 1 / -1; flex-basis: 100% }
  .gap { justify-items: start }
}
