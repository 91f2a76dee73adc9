/* A list's small print is cut to one line, but these have to be read whole on a phone. */
small { display: block; font-size: 0.92rem; white-space: normal; overflow-wrap: anywhere }
.closure { color: var(--destructive) }
