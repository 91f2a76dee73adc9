@import "stet/look";

@palette { color: #3d6b35; gray: warm }

:root {
  --font-heading: "Iowan Old Style", "Palatino Linotype", Palatino, Charter, Georgia, serif;
  --font-size: 16px;
}

.planner-form { max-width: none }
.short-form { max-width: 28rem }

.sign-in { width: 100%; max-width: 24rem; margin-inline: auto }
.signed-out { visibility: hidden }
.sign-in-again { width: 26rem; border: 0; background: none; box-shadow: none }
.sign-in-again[open] { display: grid; gap: 1rem }
.sign-in-again > .row { order: -1 }
.sign-in-again::backdrop { background: var(--background) }

/* A tone colors the parts of a verdict or a leg. */
.tone-neutral { --tone: light-dark(#5c584e, #b5b0a3) }
.tone-success { --tone: light-dark(#1d7a3c, #6fcf8c) }
.tone-warning { --tone: light-dark(#a86400, #f0b64f) }
.tone-danger { --tone: light-dark(#c22a22, #ff8d85) }
.tone-hue-1 { --tone: light-dark(#1f4f8f, #8fb8f2) }

.verdict {
  display: flex; flex-wrap: wrap; align-items: center; gap: 0.75rem; padding: 1rem 1.25rem;
  border-inline-start: 6px solid var(--tone); border-radius: var(--radius);
  background: color-mix(in srgb, var(--tone) 10%, var(--background));
}
.verdict > div:first-child { flex: 1 1 18rem }
.verdict p { max-width: none; margin: 0.15rem 0 0 }
.verdict + .beside-map { margin-top: 0.75rem }
.verdict h2 { color: var(--tone); font: 700 1.35rem var(--font-heading) }

/* A column of text, and a map that stays in view beside it. */
.beside-map { display: grid; gap: 1.5rem 2rem; align-items: start }
.beside-map > * { min-width: 0 }
.beside-map > aside { display: grid; gap: 0.75rem }
.map-first > aside { order: -1 }
@media (min-width: 60rem) {
  .beside-map { grid-template-columns: 5fr 6fr }
  .beside-map > aside { position: sticky; top: 5rem; order: 0 }
}

/* A route's stretches, strung on a line. */
.legs { margin: 0; padding: 0; list-style: none }
.legs > li { position: relative; display: flex; gap: 0.9rem; margin: 0; padding-bottom: 1.25rem }
.legs > li:not(:last-child)::before {
  content: ""; position: absolute; inset: 2rem auto 0 calc(1rem - 1px); border-left: 2px dashed var(--border);
}
.legs > li > div { display: grid; flex: 1; gap: 0.3rem; min-width: 0; overflow-wrap: anywhere }
.legs .row { --gap: 0.2rem 0.7rem; min-height: 2rem }
.legs h3, .tiles h3 { font: 600 1.15rem var(--font-heading) }
.legs p { margin: 0; font-size: 0.92rem }
@media (max-width: 30rem) {
  .legs .badge { margin-inline-start: 0 }
}
.legs time { font-weight: 600; font-variant-numeric: tabular-nums }
.leg-number {
  display: grid; flex: none; place-items: center; width: 2rem; height: 2rem; border-radius: 50%;
  background: var(--tone); color: var(--background); font-weight: 700;
}

/* Rows in boxes. A link in the heading covers its whole row. */
.tiles { display: grid; grid-template-columns: minmax(0, 1fr); gap: 0.6rem; padding: 0; list-style: none }
.tiles:empty { display: none }
.tiles > li {
  position: relative; display: flex; flex-wrap: wrap; align-items: center; gap: 0.5rem 1rem;
  margin: 0; padding: 0.9rem 1rem; border: 1px solid var(--border); border-radius: var(--radius);
  background: var(--card);
}
.tiles p { margin: 0.15rem 0 0 }
.tiles > li:has(h3 a):hover { border-color: var(--primary) }
.tiles > li > div { flex: 1 1 14rem; min-width: 0; overflow-wrap: anywhere }
.tiles h3 a { color: inherit; text-decoration: none }
.tiles h3 a::after { content: ""; position: absolute; inset: 0 }

.gate-note {
  display: flex; gap: 0.5rem; padding: 0.5rem 0.75rem; border-radius: var(--radius);
  background: var(--muted); font-weight: 600; white-space: pre-line;
}
.gate-note svg { flex: none; margin-top: 0.2em }
.detour { justify-self: start; height: auto; padding-block: 0.4rem; text-align: start; white-space: normal }

@media (max-width: 30rem) {
  .people > li > div:first-child { flex-basis: 100% }
}
