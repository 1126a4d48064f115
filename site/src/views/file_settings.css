.late-entries { display: grid; grid-template-columns: repeat(auto-fill, minmax(6.5rem, 1fr)); gap: 0.5rem }
.late :global(:is(label, input)) { color: var(--ribbon); font-weight: 700 }
.late :global(.input) { border-color: var(--ribbon) }
