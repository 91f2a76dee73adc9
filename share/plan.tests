import ./clock { span_text }

pub fn at(text: Str) -> TimeOfDay { TimeOfDay.parse(text) else panic("that isn't a time") }
pub fn march(day: Int) -> Date { Date.of(2027, 3, day) else panic("that isn't a day") }

pub fn route_from(trailhead: Place, stretches: [Stretch]) -> Route {
  Route { trailhead, legs: stretches.map(stretch => Leg { stretch }) }
}

// The walk that most tests use. Its timetable is worked out by hand in the first test.
pub fn larch_round() -> Plan {
  route = route_from(:aldby, [:coffin_road, :larch_ride, :charcoal_track, :garth_meadows])
  Plan { date: march(13), start: at("09:00"), party: 12, pace: :steady, route }
}

pub fn round_at(start: Str) -> Plan { Plan { ..larch_round(), start: at(start) } }

pub fn round_on(day: Int) -> Plan { Plan { ..larch_round(), date: march(day) } }

// The larch round's group, day and start, by another way.
pub fn from_aldby(stretches: [Stretch]) -> Plan {
  Plan { ..larch_round(), route: route_from(:aldby, stretches) }
}

// One stretch of the farm, which isn't on the round. It takes 49 minutes.
pub fn by_water_meadows() -> Plan { from_aldby([:water_meadows]) }

fn times(plan: Plan) -> List<Text> { plan.asks().map(ask => span_text(ask.enters, ask.leaves)) }

test "the timetable allows for the distance, and for climbs but not descents" {
  // 1.8 km and 170 m up is 27 + 17 minutes, and 1.6 km and 30 m up is 24 + 3. The rest is downhill.
  expect times(larch_round()) == ["09:00–09:44", "09:44–10:11", "10:11–10:32", "10:32–10:56"]
  expect larch_round().route.meters() == 6400 and larch_round().climb() == 200
}

test "a rest delays the legs after it, and isn't counted as time on a stretch" {
  var plan = larch_round()
  plan.route.legs[1].rest = 30
  plan.route.legs[3].rest = 60
  expect times(plan) == ["09:00–09:44", "09:44–10:11", "10:41–11:02", "11:02–11:26"]
  expect plan.finish() == 11 * 60 + 26
}

test "the same round takes its climbs at other times the other way about, and longer if gentle" {
  var plan = Plan { ..larch_round(), pace: :gentle }
  plan.route.legs.reverse()
  expect times(plan) == ["09:00–09:35", "09:35–10:20", "10:20–10:52", "10:52–11:28"]
}

test "a route joins up, from one trailhead to another, and uses no stretch twice" {
  expect larch_round().problem() is none
  expect route_from(:aldby, [:garth_meadows, :beck_side]).problem() is none
  expect route_from(:aldby, []).problem() == "Add the route's first stretch."
  expect route_from(:mill_ford, [:beck_side]).problem() == "The route has to start at a trailhead."
  expect route_from(:aldby, [:garth_meadows, :tramway]).problem()
    == "Old Tramway doesn't start from Mill Ford."
  expect route_from(:aldby, [:coffin_road, :coffin_road]).problem()
    == "The route uses Coffin Road twice."
  expect route_from(:aldby, [:coffin_road]).problem()
    == "The route stops at Hanging Stone. Carry on to a trailhead."
}

test "a walk is over before midnight" {
  expect Plan { ..larch_round(), start: at("22:03") }.problem() is none
  expect Plan { ..larch_round(), start: at("22:04") }.problem()
    == "The walk has to be over before midnight."
}

test "a route goes on by the stretches at its end that it hasn't used" {
  expect route_from(:aldby, [:coffin_road]).ways_on() == [:larch_ride, :peat_road]
}
