.terminus { margin: 0.25rem 0 0; font-size: 1.35rem; font-weight: 800; text-align: center }
.gates { display: grid; gap: 1.5rem; margin: 0; padding: 0; list-style: none }

.gate {
  position: relative; min-width: 0; margin: 0; padding: 1rem; border-radius: 0.75rem;
  background: var(--wait); color: #000; font-weight: 600; overflow-wrap: anywhere;
}
.gate.open { background: var(--go) }
.gate.shut { background: var(--stop); color: #fff }

/* The path from one gate to the next. */
.gate + .gate::before {
  content: ""; position: absolute; bottom: 100%; left: calc(50% - 3px); height: 1.5rem; border-left: 6px dotted #fff;
}

.gate h2 { margin-top: 0.4rem; color: inherit; font-size: 1.75rem; font-weight: 800; line-height: 1.15 }
.gate p { margin: 0 }
.gate .gate-terms { margin-top: 0.4rem; font-weight: 800 }
.gate-top { display: grid; grid-template-columns: 1fr 7rem; align-items: center }
time { font-size: 3.25rem; font-weight: 900; line-height: 1; font-variant-numeric: tabular-nums }
.gate-state { font-size: 1.25rem; font-weight: 900; letter-spacing: 0.04em; text-transform: uppercase }

.gate-picture { grid-area: 1 / 2 / 3; width: 100%; fill: none; stroke: currentColor; stroke-linejoin: round }
.posts { stroke-width: 9 }
.bars { stroke-width: 4; vector-effect: non-scaling-stroke; transform-origin: 14px 42px }
.swung { transform: scaleX(0.36) skewY(-9deg) }
@media (prefers-reduced-motion: no-preference) {
  .bars { transition: transform 0.3s }
}

.gate .note {
  display: flex; gap: 0.6rem; margin-top: 0.75rem; padding: 0.75rem; border-radius: 0.5rem;
  background: #000; color: #fff; font-size: 1.3rem; font-weight: 700; line-height: 1.3; white-space: pre-line;
}
.note :global(svg) { flex: none; width: 1.5rem; height: 1.5rem }
