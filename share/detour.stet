// Finds a way around one stretch of a route.
import time { Date }
import ./permission { Situation }
import ./plan { Leg, Route }
import ./posting { closed_among }
import ./terrain { Pace, Place, Stretch }

// `via` is the part of `route` that's new. `lost_rest` is the minutes of rest on the part that it
// replaces.
pub data Detour { route: Route, via: List<Stretch>, extra_walking: Int, lost_rest: Int }

// How much later the walk would finish.
pub fn Detour.extra_minutes(self) -> Int { @extra_walking - @lost_rest }

// The stretches that a detour mustn't add to a walk on this day, since they're closed or refused. A
// refusal that has left the route only speaks for the day that was asked about.
pub fn barred_on(date: Date, situation: Situation) -> List<Stretch> {
  heeded = situation.crossings + situation.dropped.filter(it => it.ask.date == date)
  refused = heeded.filter(it => it.answer is :declined(_)).map(it => it.ask.stretch)
  refused + closed_among(Stretch.all, situation.postings, date)
}

// Returns the detour around this leg that gives up the fewest of the route's stretches, since they
// may have permission already, and of those the quickest to walk. It adds no stretch that's in
// `barred`.
pub fn around(route: Route, index: Size, pace: Pace, barred: [Stretch] = []) -> Detour? {
  require index < route.legs.size
  claim if result is some(detour) {
    every stretch in detour.via {
      not barred.has(stretch) and stretch != route.legs[index].stretch
    }
  }

  // So whatever else is on the new route was on the old one.
  claim if result is some(detour) {
    every leg in detour.route.legs { detour.via.has(leg.stretch) or route.legs.has(leg) }
  }

  avoided = barred + [route.legs[index].stretch]
  for count in 1..=route.legs.size {
    var found = List<Detour>()
    for first in max(0, index + 1 - count)..=min(index, route.legs.size - count) {
      if replacing(route, first, first + count, pace, avoided) is some(detour) {
        found.push(detour)
      }
    }

    if found.min_by(detour => detour.extra_walking) is some(best) { return best }
  }

  none
}

// Replaces the legs from `first` up to `end`. A rest at the place where it rejoins is kept.
fn replacing(route: Route, first: Size, end: Size, pace: Pace, barred: [Stretch]) -> Detour? {
  claim if result is some(detour) {
    every stretch in detour.via { not barred.has(stretch) }
  }

  claim if result is some(detour) {
    every leg in detour.route.legs { detour.via.has(leg.stretch) or route.legs.has(leg) }
  }

  (head, tail, places) = (route.legs[..first], route.legs[end..], route.places())
  kept = (head + tail).map(leg => leg.stretch)
  path = try quickest(places[first], places[end], pace, barred + kept)
  if path.stretches.is_empty() { return none }

  var legs = path.stretches.map(stretch => Leg { stretch })
  legs[legs.size - 1].rest = route.legs[end - 1].rest
  var replaced_minutes = 0
  for i in first..end {
    replaced_minutes += route.legs[i].stretch.minutes(places[i], pace)
  }

  Detour {
    route: Route { trailhead: route.trailhead, legs: head + legs + tail },
    via: path.stretches,
    extra_walking: path.minutes - replaced_minutes,
    lost_rest: route.legs[first..end - 1].sum(leg => Int(leg.rest)),
  }
}

data Path { end: Place, stretches: List<Stretch> = [], minutes: Int = 0 }

// Dijkstra's search.
fn quickest(from: Place, to: Place, pace: Pace, barred: [Stretch]) -> Path? {
  claim if result is some(found) {
    every stretch in found.stretches { not barred.has(stretch) }
  }

  var frontier: List<Path> = [Path { end: from }], settled = Set<Place>()
  loop {
    path = copy try frontier.min_by(it => it.minutes)
    if path.end == to { return path }
    settled.add(path.end)
    frontier.retain(it => it.end != path.end)
    for stretch in Stretch.all {
      next = stretch.other_end(path.end)
      if not stretch.touches(path.end) or barred.has(stretch) or settled.has(next) { continue }
      minutes = path.minutes + stretch.minutes(path.end, pace)
      frontier.push(Path { end: next, stretches: path.stretches + [stretch], minutes })
    }
  }
}
