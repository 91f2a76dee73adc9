import ./plan { Rest, larch_round, route_from }

test "a detour takes the quickest way between the stretch's ends, and keeps the rest there" {
  var route = larch_round().route
  route.legs[1].rest = 30
  detour = around(route, 1, :steady) else never
  expect detour.via == [:peat_road, :tarn_gill]
  expect detour.extra_minutes() == 44 + 21 - 27
  expect detour.route.legs.map(leg => leg.rest) == [0, 0, 30, 0, 0]
}

test "a detour gives up a neighboring stretch if it has to" {
  route = route_from(:quarry_foot, [:keepers_track, :grouse_butts, :shepherds_rake, :drove_lane])
  expect around(route, 1, :steady)?.via == [:miners_incline, :raven_edge]
}

test "of two detours that give up as many stretches, the quicker is taken" {
  // The other gives up Lambing Fields, for Drove Lane and Wether Trod, and saves no time.
  route = route_from(:skel_bridge, [:lambing_fields, :limestone_stair, :miners_incline])
  detour = around(route, 1, :steady, barred: [:grouse_butts]) else never
  expect detour.via == [:tramway] and detour.extra_minutes() == 24 - 61 - 30
}

test "a detour adds no stretch that's barred" {
  route = route_from(:skel_bridge, [:lambing_fields, :tramway])
  expect around(route, 1, :steady)?.via == [:limestone_stair, :miners_incline]
  expect around(route, 1, :steady, barred: [:miners_incline, :keepers_track]) is none
}

test "a round isn't cut down to nothing for want of a detour" {
  expect around(larch_round().route, 3, :steady)?.via == [:beck_side, :water_meadows]
  expect around(larch_round().route, 3, :steady, barred: [:water_meadows]) is none
}

test "a detour can be walked, avoids its stretch, and moves the finish as it says" (
  turns: List<(u8, Rest)>,
  choice: u8,
  pace: Pace,
  drawn: List<Stretch>,
) {
  var route = Route { trailhead: :skel_bridge }
  for (turn, rest) in [(choice, 0)] + turns {
    ways = route.ways_on()
    if not ways.is_empty() {
      route.legs.push(Leg { stretch: ways[turn % ways.size], rest })
    }
  }

  index = choice % route.legs.size
  barred = drawn[..min(drawn.size, 3)]
  detour = around(route, index, pace, barred: barred) else return
  expect not detour.route.has(route.legs[index].stretch)
  expect detour.route.end() == route.end() and detour.route.problem() == route.problem()
  before = plan.Plan { ..larch_round(), pace, route }
  expect plan.Plan { ..before, route: detour.route }.finish()
    == before.finish() + detour.extra_minutes()
  expect detour.lost_rest
    == route.legs.sum(it => Int(it.rest)) - detour.route.legs.sum(it => Int(it.rest))

  // The rests don't decide which is offered.
  unrested = route_from(route.trailhead, route.stretches())
  expect around(unrested, index, pace, barred: barred)?.via == detour.via
}
