import ../share/permission { Terms, room_to_be_late }
import ../share/plan { at, larch_round, march, round_at, route_from }

// Approves each stretch for a party of 15, with this many minutes to spare at its end.
pub fn approved_walk(spare: [Int] = [60, 60, 60, 60]) -> Walk {
  var walk = Walk("lea", "Larch round", larch_round())
  for i, ask in larch_round().asks() {
    terms = Terms { date: ask.date, from: ask.enters, until: ask.leaves + spare[i], max_party: 15 }
    walk = walk.with_answer(Crossing { ask, answer: :approved(terms), revision: 2 })
  }

  walk
}

fn permitted(walk: Walk) -> List<Bool> { walk.crossings.map(crossing => crossing.is_permitted()) }

test "a late start reopens the release, and just the approvals that run out" {
  released = approved_walk([30, 29, 31, 0]).with_stage(:released)
  late = released.with_plan(round_at("09:30"))
  expect permitted(late) == [true, false, true, false] and late.stage is :asking
}

test "a change that breaks no terms reopens only the release, and no change reopens nothing" {
  released = approved_walk().with_stage(:released)
  larger = released.with_plan(Plan { ..larch_round(), party: 15 })
  expect larger.is_fully_permitted() and larger.stage is :asking
  expect released.with_plan(larch_round()) == released
}

test "a stretch that leaves the route and returns is asked for afresh" {
  route = route_from(:aldby, [:coffin_road, :larch_ride, :charcoal_track, :beck_side])
  diverted = approved_walk().with_plan(Plan { ..larch_round(), route })
  expect permitted(diverted) == [true, true, true, false]
  expect diverted.dropped.map(crossing => crossing.ask.stretch) == [:garth_meadows]

  restored = diverted.with_plan(larch_round())
  expect restored.crossings[3].answer is :waiting and restored.crossings[3].revision == 3
  expect restored.dropped.map(crossing => crossing.ask.stretch) == [:beck_side]
}

test "taking back a permission reopens the release, but wider terms don't" {
  (released, ask) = (approved_walk().with_stage(:released), larch_round().asks()[1])
  expect released.with_answer(Crossing { ask, answer: :declined("Felling") }).stage is :asking
  all_day = Terms { date: march(13), from: 0, until: 1439, max_party: 99 }
  expect released.with_answer(Crossing { ask, answer: :approved(all_day) }).stage is :released
}

test "a stretch lapses just if the delay is more than it had to spare, as the preview says" (
  spare: (u8, u8, u8, u8),
  delay: u8,
) {
  spares = [Int(spare.0), Int(spare.1), Int(spare.2), Int(spare.3)]
  walk = approved_walk(spares)
  late = Plan { ..larch_round(), start: at("09:00").plus(1m * Int(delay)) }
  changed = walk.with_plan(late)
  expect permitted(changed) == spares.map(minutes => delay <= minutes)
  expect changed.is_fully_permitted() == (delay <= (room_to_be_late(walk.crossings) else never))
  expect walk.situation([]).lapsing(late.asks())
    == changed.crossings.filter(it => not it.is_permitted()).map(it => it.ask.stretch)
}
