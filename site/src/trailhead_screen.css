/* This screen keeps its own colors in light and dark mode, since it's read outdoors. */
.trailhead {
  --go: #5dfc8a; --wait: #ffe000; --stop: #c40000;
  min-height: 100dvh; background: #000; color: #fff; font-size: 1.125rem;
}
main { display: grid; gap: 1rem; max-width: 34rem; margin-inline: auto; padding: 0.5rem 1rem 1rem }
main > * { min-width: 0 }
h1 { font-size: 1.9rem; overflow-wrap: anywhere }
hgroup p { color: #fff; font-size: inherit }
.back { display: flex; align-items: center; gap: 0.4rem; min-height: 2.75rem; color: #fff; font-weight: 700 }

.sign { padding: 1rem; border-radius: 0.75rem; font-weight: 600; line-height: 1.3 }
.sign strong { display: block; font-size: clamp(1.5rem, 7.6vw, 2.4rem); font-weight: 900; line-height: 1.15; text-transform: uppercase }
.go { background: var(--go); color: #000 }
.unsure, .late { background: var(--wait); color: #000 }
.stop { background: var(--stop); color: #fff }
.trial { padding: calc(1rem - 4px); border: 4px dashed var(--wait); color: var(--wait) }
.trial strong { font-size: 1.6rem }

.trailhead main :global(button) {
  height: 3.5rem; border: 3px solid #fff; border-radius: 0.75rem; background: #000; color: #fff;
  font-size: 1.15rem; font-weight: 800;
}
.trailhead main :global(button[aria-pressed=true]), .trailhead main .commit {
  border-color: var(--wait); background: var(--wait); color: #000;
}

.commitment {
  position: sticky; bottom: 0; display: grid; grid-template-columns: auto 1fr; gap: 0.6rem;
  margin: 0 -1rem -1rem; padding: 0.75rem 1rem; background: #000;
}
