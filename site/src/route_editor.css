.legs:empty { display: none }
.rest { width: auto; min-height: 0; height: 2rem; padding-block: 0; font-size: 0.875rem }

.ways-on { display: grid; gap: 0.5rem }
.ways-on button { justify-content: start; height: auto; padding-block: 0.5rem; text-align: start; white-space: normal }
.ways-on small { display: block; font-weight: 400; color: var(--muted-foreground) }
.ways-on p { margin: 0 }
