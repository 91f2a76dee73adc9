/* The map is printed on paper, so its colors are the same in dark mode. */
.fell-map { overflow: hidden; border: 1px solid var(--border); border-radius: var(--radius) }
svg { display: block; width: 100%; user-select: none }
text { text-anchor: middle; pointer-events: none }

.holding { stroke: #7b735f; stroke-width: 1.5; stroke-opacity: 0.55; stroke-linejoin: round }
.land-low_garth { fill: #e3edc8 }
.land-birkrigg { fill: #c6ddb8 }
.land-tarn_house { fill: #efe6c9 }
.land-high_intake { fill: #f3dcb9 }
.land-ravenscar { fill: #e6d8df }
.land-kiln_farm { fill: #e9ecdc }
.holding-name { font: italic 600 21px var(--font-heading); fill: #6b5f47; letter-spacing: 1px }

.contour { fill: none; stroke: #b07d3f; stroke-opacity: 0.24; stroke-width: 1.2 }
.beck { fill: none; stroke: #7fb2d6; stroke-width: 4; stroke-linecap: round }
.tarn { fill: #a9cde6; stroke: #7fb2d6; stroke-width: 2 }
.tree { fill: #7fa870 }
.trail { fill: none; stroke: #54493a; stroke-width: 2.5; stroke-dasharray: 7 6 }

.place { pointer-events: none }
.place circle { fill: #fff; stroke: #2b2a24; stroke-width: 3 }
.place rect { fill: #1f4f8f; stroke: #fff; stroke-width: 3 }
.place text {
  font-size: 19px; font-weight: 600; fill: #2b2a24;
  stroke: #fbf8ee; stroke-width: 5; stroke-linejoin: round; paint-order: stroke;
}
.place .parking { font-size: 22px; fill: #fff; stroke: none }

.route-line { color: #33312b }
.line-success { color: #1d7a3c }
.line-warning { color: #a86400 }
.line-danger { color: #c22a22 }
.route-line path { fill: none; stroke: currentColor; stroke-width: 8; stroke-linecap: round }
.route-line .casing { stroke: #fff; stroke-width: 15 }
.route-line circle { fill: currentColor; stroke: #fff; stroke-width: 3 }
.route-line text { font-size: 20px; font-weight: 700; fill: #fff }

.closed-line { pointer-events: none }
.closed-line path { fill: none; stroke: #fff; stroke-width: 15; stroke-linecap: round }
.closed-line .barred { stroke: #c22a22; stroke-width: 11; stroke-linecap: butt; stroke-dasharray: 12 10 }
.closed-line circle { fill: #c22a22; stroke: #fff; stroke-width: 3 }
.closed-line rect { fill: #fff }

.way-on { cursor: pointer }
.way-on .target { fill: none; stroke: #1f4f8f; stroke-opacity: 0.2; stroke-width: 26; stroke-linecap: round }
.way-on:hover .target { stroke-opacity: 0.45 }
.way-on circle { fill: #fff; stroke: #1f4f8f; stroke-width: 3 }
.way-on text { font-size: 28px; font-weight: 700; fill: #1f4f8f }

@media (max-width: 30rem) {
  .place text { font-size: 26px }
  .holding-name { font-size: 24px; letter-spacing: 0 }
}
