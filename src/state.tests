// These tests break each rule in `State.rules` on purpose. The mutations never do, so nothing else
// would notice if a rule were weakened or removed.

// Returns whether the rules let `user_id` make this edit. Sue is the secretary.
fn is_allowed(user_id: Str, make_edit: fn(edit State)) -> Bool {
  var before = State {}
  before.holders.put("low_garth", "gil")
  role = if user_id == "sue" { Role.secretary } else { Role.member }
  var after = copy before, tx = saved_state.fake_tx(user_id, Moment.epoch(), role.rank())
  make_edit(edit after)
  saved_state.run_rules(before, after, edit tx)
  tx.broken_rule is none
}

test "only the secretary sets someone else's name" {
  expect is_allowed(each("ann", "sue"), db => db.names.put("ann", "Ann"))
  expect not is_allowed("bo", db => db.names.put("ann", "Ann"))
}

test "only the secretary says who answers for a holding" {
  expect is_allowed("sue", db => db.holders.put("low_garth", "ann"))
  expect not is_allowed("ann", db => db.holders.put(each("low_garth", "birkrigg"), "ann"))
  expect not is_allowed("gil", db => db.holders.remove("low_garth"))
}
