.delay { display: grid; gap: 0.6rem }
h2 { font-size: 1.1rem }
.stepper { display: grid; grid-template-columns: 5rem 1fr 5rem; align-items: center }
.stepper :global(svg) { width: 2rem; height: 2rem }
output { font-size: 2.75rem; font-weight: 900; line-height: 1; text-align: center; font-variant-numeric: tabular-nums }
.jumps { display: flex; gap: 0.5rem }
.jumps button { flex: 1; padding-inline: 0.25rem }
