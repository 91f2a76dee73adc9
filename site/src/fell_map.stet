// The map of the Skelder Fells.
import extra/zoomable { Zoomable }
import ../../share/holdings { Holding }
import ../../share/terrain { Place, Stretch }
import ./map_shapes

// Its children are drawn over the trails, and under the places' names.
pub view FellMap(label: Str, children: view()) {
  <div class="fell-map">
    <Zoomable label={label}>
      <svg viewBox="0 0 1000 700" role="img" aria-label={label}>
        <Land/>
        for stretch in Stretch.all { <path class="trail" d={map_shapes.trail(stretch)}/> }
        children()
        for place in Place.all { <PlaceMark place={place}/> }
      </svg>
    </Zoomable>
  </div>
}

view Land() {
  for holding in Holding.all {
    <path class="holding land-{holding.name}" d={map_shapes.boundary(holding)}/>
  }
  for ring in 0..15 { <path class="contour" d={map_shapes.contour(ring)}/> }
  <path class="beck" d={map_shapes.beck}/>
  <ellipse class="tarn" cx="182" cy="140" rx="36" ry="20"/>
  for i, (x, y) in map_shapes.trees key i {
    <path class="tree" d="M{x} {y - 11} l8 19 h-16Z"/>
  }
  for holding in Holding.all {
    (x, y) = map_shapes.label_position(holding)
    <text class="holding-name" x={x} y={y}>{holding.title}</text>
  }
}

view PlaceMark(place: Place) {
  <g class="place" transform="translate({place.x} {place.y})">
    if place.is_trailhead {
      <rect x="-15" y="-15" width="30" height="30" rx="6"/>
      <text class="parking" y="8">"P"</text>
      <text y="40">{place.title}</text>
    } else {
      <circle r="8"/>
      <text y="-19">{place.title}</text>
    }
  </g>
}

// One stretch of a route. `mark` goes in a disc at its middle, and `tone` is one of the look's.
pub view RouteLine(stretch: Stretch, mark: Str, tone: Literal) {
  (x, y) = map_shapes.middle(stretch)

  <g class="route-line line-{tone}" data-stretch={stretch.name}>
    <path class="casing" d={map_shapes.trail(stretch)}/>
    <path d={map_shapes.trail(stretch)}/>
    if not mark.is_empty() {
      <circle cx={x} cy={y} r="18"/>
      <text x={x} y={y + 7}>{mark}</text>
    }
  </g>
}

// A stretch that's closed, with a no-entry sign that's big enough for a phone.
pub view ClosedLine(stretch: Stretch) {
  (x, y) = map_shapes.middle(stretch)

  <g class="closed-line" data-stretch={stretch.name}>
    <path class="casing" d={map_shapes.trail(stretch)}/>
    <path class="barred" d={map_shapes.trail(stretch)}/>
    <circle cx={x} cy={y} r="26"/>
    <rect x={x - 17} y={y - 5} width="34" height="10"/>
  </g>
}

// A stretch that the route could go on by. The planner has a button for each of these too.
pub view WayOn(stretch: Stretch, on.choose) {
  (x, y) = map_shapes.middle(stretch)

  <g class="way-on" role="presentation" data-stretch={stretch.name} on.click={on.choose()}>
    <path class="target" d={map_shapes.trail(stretch)}/>
    <circle cx={x} cy={y} r="18"/>
    <text x={x} y={y + 9}>"+"</text>
  </g>
}
