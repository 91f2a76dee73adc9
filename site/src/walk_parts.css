.day-leaf {
  display: grid; flex: none; width: 3.25rem; padding-block: 0.4rem;
  border-radius: var(--radius); background: var(--muted);
  font-size: 0.75rem; line-height: 1.15; text-align: center; text-transform: uppercase;
}
.day-leaf b { font: 700 1.4rem/1.1 var(--font-heading) }

.by-terms { font-size: 0.92rem }

.figures { display: flex; flex-wrap: wrap; justify-content: space-between; gap: 0.5rem 1rem }
.figures dt { font-size: 0.8rem; font-weight: 400; color: var(--muted-foreground) }
.figures dd { margin: 0; font: 600 1.15rem var(--font-heading) }

.hours-bar { max-width: 26rem; margin-top: 0.35rem; padding-inline: 1rem }
.track { position: relative; height: 0.9rem; overflow: hidden; border-radius: 4px; background: var(--muted) }
.track span { position: absolute; inset-block: 0 }
.permitted { background: light-dark(#a8d5a2, #2f6b3a) }
.track .group { inset-block: 0.25rem; border-radius: 1rem; background: var(--foreground) }
.track .outside { background: var(--destructive) }
.hours { display: flex; justify-content: space-between; font-size: 0.7rem; color: var(--muted-foreground) }
/* A label has no width, so that its middle is exactly at its hour. */
.hours span { display: flex; justify-content: center; width: 0; white-space: nowrap }
