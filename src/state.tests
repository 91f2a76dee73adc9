// These tests break each rule in `State.rules` on purpose. The mutations never do, so nothing else
// would notice if a rule were weakened or removed.
import ../share/permission { Answer, Crossing, Terms }
import ../share/plan { at, larch_round, march }
import ./walk { approved_walk }

// Returns whether the rules let `user_id` make this edit. Sue is the secretary, Gil holds Low Garth
// Farm, and Lea leads the walk.
fn is_allowed(
  user_id: Str,
  saved: Walk = approved_walk(),
  day: Int = 1,
  make_edit: fn(edit State),
) -> Bool {
  var before = State {}
  before.holders.put("low_garth", "gil")
  before.walks.put("1", saved)
  role = if user_id == "sue" { Role.secretary } else { Role.member }
  var after = copy before, tx = saved_state.fake_tx(user_id, march(day).start_of_day(), role.rank())
  make_edit(edit after)
  saved_state.run_rules(before, after, edit tx)
  tx.broken_rule is none
}

fn may_turn(user_id: Str, from: Walk, into: Walk, day: Int = 1) -> Bool {
  is_allowed(user_id, saved: from, day: day, db => db.walks.put("1", into))
}

fn answered(saved: Walk, leg: Int, answer: Answer) -> Walk {
  saved.with_answer(Crossing { ask: saved.crossings[leg].ask, answer })
}

fn new_walk() -> Walk { Walk("lea", "Larch round", larch_round()) }

fn all_day() -> Terms {
  Terms { date: march(13), from: 0, until: 1439, max_party: 99 }
}

test "only the secretary sets someone else's name" {
  expect is_allowed(each("ann", "sue"), db => db.names.put("ann", "Ann"))
  expect not is_allowed("bo", db => db.names.put("ann", "Ann"))
}

test "only the secretary says who answers for a holding" {
  expect is_allowed("sue", db => db.holders.put("low_garth", "ann"))
  expect not is_allowed("ann", db => db.holders.put(each("low_garth", "birkrigg"), "ann"))
  expect not is_allowed("gil", db => db.holders.remove("low_garth"))
}

test "only its leader plans a walk, and nobody erases one" {
  smaller = new_walk().with_plan(plan.Plan { ..larch_round(), party: 5 })
  expect is_allowed("lea", db => db.walks.put("2", new_walk()))
  expect may_turn("lea", new_walk(), smaller)
  expect not is_allowed("ann", db => db.walks.put("2", new_walk()))
  expect not may_turn(each("ann", "gil", "sue"), new_walk(), smaller)
  expect not may_turn("ann", new_walk(), Walk { ..new_walk(), leader_id: "ann" })
  expect not is_allowed("lea", db => db.walks.remove("1"))
}

test "landholders are asked about the real plan" {
  later = plan.Plan { ..larch_round(), start: at("15:00") }
  expect not may_turn("lea", new_walk(), Walk { ..new_walk(), plan: later })
  expect not may_turn("lea", new_walk(), Walk { ..new_walk(), crossings: [] })
  nowhere = plan.Plan { ..larch_round(), route: plan.route_from(:aldby, []) }
  expect not may_turn("lea", new_walk(), new_walk().with_plan(nowhere))
}

test "only a stretch's landholder gives permission for it" {
  approval = Answer.approved(all_day())
  expect may_turn("gil", new_walk(), answered(new_walk(), 0, approval))
  expect not may_turn("gil", new_walk(), answered(new_walk(), 1, approval))
  expect not may_turn(each("lea", "sue"), new_walk(), answered(new_walk(), 0, approval))
  expect not may_turn("lea", new_walk(), answered(new_walk(), 0, :offered(all_day())))
  lapsed = answered(new_walk(), 0, :lapsed(all_day()))
  expect not may_turn("lea", lapsed, answered(lapsed, 0, approval))
}

test "an approval stands while its terms are kept" {
  expect may_turn("gil", approved_walk(), answered(approved_walk(), 0, :declined("Silage")))
  expect not may_turn(each("lea", "sue"), approved_walk(), answered(approved_walk(), 0, :waiting))
}

test "only the secretary releases, and only that plan" {
  released = approved_walk().with_stage(:released)
  expect may_turn("sue", approved_walk(), released)
  expect not may_turn(each("lea", "gil"), approved_walk(), released)
  smaller = released.with_plan(plan.Plan { ..larch_round(), party: 5 })
  expect may_turn("lea", released, smaller)
  expect not may_turn("lea", released, smaller.with_stage(:released))
}

test "a walk that's canceled or over never changes" {
  canceled = new_walk().with_stage(:canceled)
  expect may_turn("lea", new_walk(), canceled, day: 13)
  expect not may_turn("lea", new_walk(), canceled, day: 14)
  expect not may_turn("lea", canceled, new_walk())
}

test "only a stretch's landholder writes its gate note" {
  note = Private<GateNote>.new("gil", "Lift the latch.")
  expect is_allowed("gil", db => db.gate_notes.put(("1", "coffin_road"), note))
  expect not is_allowed("gil", db => db.gate_notes.put(("1", "larch_ride"), note))
  expect not is_allowed(each("lea", "sue"), db => db.gate_notes.put(("1", "coffin_road"), note))
}
