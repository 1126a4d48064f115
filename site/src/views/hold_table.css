.short { width: 3.6rem; min-height: 1.8rem; height: 1.8rem; padding: 0 0.45rem; font-variant-numeric: tabular-nums }
.buttons { display: flex; align-items: center; justify-content: space-between; gap: 0.3rem; white-space: nowrap }
form { display: grid; gap: 0.5rem; margin-top: 0.4rem }
