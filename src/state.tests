// These tests break each rule in `State.rules` on purpose. The mutations never do, so nothing else
// would notice if a rule were weakened or removed. Each names the rule that has to refuse the
// change, so that another rule can't hide its loss.
import ../share/permission { Answer, Crossing, Terms }
import ../share/plan {
  Plan, by_water_meadows, from_aldby, larch_round, march, round_at, round_on, route_from,
}
import ../share/posting { Posting }
import ./walk { approved_walk }

// Returns the rule that stops `user_id` from making this edit, or none if it's allowed. Sue is the
// secretary, Gil holds Low Garth Farm, and Lea leads the walk.
fn refusal(
  user_id: Str,
  saved: Walk = approved_walk(),
  day: Int = 1,
  make_edit: fn(edit State),
) -> Text? {
  var before = State {}
  before.holders.put("low_garth", "gil")
  before.walks.put("1", saved)
  before.gate_notes.put(("1", "garth_meadows"), note_by("gil"))
  before.standing.put("beck_side", terms_by("gil"))
  before.closures.put("coffin_road", closed_from(14))
  before.refusals.put(("coffin_road", "lea"), [march(13)])
  before.refusals.put(("beck_side", "lea"), [march(12)])
  before.last_told.put("1", turn_at(5))
  role = if user_id == "sue" { Role.secretary } else { Role.member }
  var after = copy before, tx = saved_state.fake_tx(user_id, march(day).start_of_day(), role.rank())
  make_edit(edit after)
  saved_state.run_rules(before, after, edit tx)
  tx.broken_rule.map(broken => "{broken.text()}")
}

fn turning(user_id: Str, from: Walk, into: Walk, day: Int = 1) -> Text? {
  refusal(user_id, saved: from, day: day, db => db.walks.put("1", into))
}

fn answered(saved: Walk, leg: Int, answer: Answer) -> Walk {
  Crossing { ask, revision, .. } = saved.crossings[leg]
  saved.with_answer(Crossing { ask, answer, revision: revision + 1 })
}

fn new_walk() -> Walk { Walk("lea", "Larch round", larch_round()) }

fn smaller() -> Plan { Plan { ..larch_round(), party: 5 } }

fn all_day() -> Terms {
  Terms { date: march(13), from: 0, until: 1439, max_party: 99 }
}

fn note_by(writer: Str) -> Private<GateNote> { Private<GateNote>.new(writer, "Lift the latch.") }

fn terms_by(writer: Str) -> Standing {
  Standing { terms: StandingTerms { from: 480, until: 720, max_party: 15 }, note: note_by(writer) }
}

fn turn_at(revision: Int) -> Turn {
  Turn { revision, queued_at: march(1).start_of_day(), is_for_leader: true }
}

fn closed_from(day: Int) -> List<Closure> {
  [Closure { id: "1", first: march(day), last: march(20), reason: "Silage" }]
}

test "only the secretary sets someone else's name" {
  expect refusal(each("ann", "sue"), db => db.names.put("ann", "Ann")) is none
  expect refusal("bo", db => db.names.put("ann", "Ann"))
    == "only the secretary sets someone else's name"
}

test "only the secretary says who answers for a holding" {
  rule = "only the secretary says who answers for a holding"
  expect refusal("sue", db => hand_over(edit db)) is none
  expect refusal("ann", db => db.holders.put(each("low_garth", "birkrigg"), "ann")) == rule
  expect refusal("gil", db => db.holders.remove("low_garth")) == rule
}

// Gives Low Garth Farm to Ann, as the rules ask.
fn hand_over(edit db: State) {
  db.holders.put("low_garth", "ann")
  db.walks.put("1", (db.walks.get("1") else never).without_answers_on([:low_garth]))
  db.gate_notes.remove(("1", "garth_meadows"))
  db.standing.remove("beck_side")
  db.closures.remove("coffin_road")
}

// Each of the larch round's stretches was approved, and has left the route.
fn rerouted_walk() -> Walk { approved_walk().with_plan(by_water_meadows()) }

test "no answer or gate note outlasts a change of hands" {
  rule = "no answer or gate note outlasts a change of hands"
  saved = each(
    approved_walk().with_stage(:released),
    rerouted_walk(),
    answered(new_walk(), 3, :declined("Silage")),
    answered(new_walk(), 3, :offered(all_day())),
    answered(new_walk(), 3, :lapsed(all_day())),
  )

  expect refusal("sue", saved: saved, db => hand_over(edit db)) is none
  expect refusal("sue", saved: saved, db => db.holders.remove("low_garth")) == rule
  once_past = refusal("sue", saved: saved, day: 14, db => {
    db.holders.remove("low_garth")
    db.standing.remove("beck_side")
    db.closures.remove("coffin_road")
  })

  expect once_past is none
  keeps_note = each(false, true)
  stopped_by = refusal("sue", saved: saved, db => {
    hand_over(edit db)
    if keeps_note {
      db.gate_notes.put(("1", "garth_meadows"), note_by("gil"))
    } else {
      db.walks.put("1", saved)
    }
  })

  expect stopped_by == rule
}

test "a change of hands leaves other holdings alone" {
  saved = each(approved_walk(), rerouted_walk())
  stopped_by = refusal("sue", saved: saved, db => {
    hand_over(edit db)
    db.walks.put("1", saved.without_answers_on([:low_garth, :birkrigg]))
  })

  expect stopped_by == "a change of hands leaves other holdings alone"
}

test "a change of hands doesn't let the secretary write a gate note" {
  stopped_by = refusal("sue", db => {
    hand_over(edit db)
    db.gate_notes.put(("1", each("beck_side", "larch_ride")), note_by("sue"))
  })

  expect stopped_by == "only a stretch's landholder writes its gate note"
}

test "only its leader plans a walk, and nobody erases one" {
  rule = "only its leader plans a walk, and nobody erases one"
  changed = new_walk().with_plan(smaller())
  expect refusal("lea", db => db.walks.put("2", new_walk())) is none
  expect turning("lea", new_walk(), changed) is none
  expect refusal("ann", db => db.walks.put("2", new_walk())) == rule
  expect turning(each("ann", "gil", "sue"), new_walk(), changed) == rule
  expect turning("sue", new_walk(), Walk { ..new_walk(), title: "Sue's" }) == rule
  expect turning("ann", new_walk(), Walk { ..new_walk(), leader_id: "ann" }) == rule
  expect refusal("lea", db => db.walks.remove("1")) == rule
}

test "landholders are asked about the real plan" {
  rule = "landholders are asked about the real plan"
  later = round_at("15:00")
  expect turning("lea", new_walk(), Walk { ..new_walk(), plan: later }) == rule
  expect turning("lea", new_walk(), Walk { ..new_walk(), crossings: [] }) == rule
  nowhere = Plan { ..larch_round(), route: route_from(:aldby, []) }
  expect turning("lea", new_walk(), new_walk().with_plan(nowhere)) == rule
}

test "only a stretch's landholder gives permission for it" {
  rule = "only a stretch's landholder gives permission for it"
  approval = Answer.approved(all_day())
  expect turning("gil", new_walk(), answered(new_walk(), 0, approval)) is none
  expect turning("gil", new_walk(), answered(new_walk(), 1, approval)) == rule
  expect turning(each("lea", "sue"), new_walk(), answered(new_walk(), 0, approval)) == rule
  expect turning("lea", new_walk(), answered(new_walk(), 0, :offered(all_day()))) == rule
  lapsed = answered(new_walk(), 0, :lapsed(all_day()))
  expect turning("lea", lapsed, answered(lapsed, 0, approval)) == rule
}

test "an approval stands while its terms are kept" {
  expect turning("gil", approved_walk(), answered(approved_walk(), 0, :declined("Silage"))) is none
  expect turning(each("lea", "sue"), approved_walk(), answered(approved_walk(), 0, :waiting))
    == "an approval stands while its terms are kept"
}

test "only a stretch's landholder declines it, or relents" {
  rule = "only a stretch's landholder declines it, or relents"
  declined = answered(new_walk(), 0, :declined("Silage"))
  expect turning("gil", new_walk(), declined) is none
  expect turning("gil", declined, answered(declined, 0, :approved(all_day()))) is none
  expect turning("lea", declined, declined.with_plan(smaller())) is none
  expect turning(each("lea", "sue", "bea"), new_walk(), declined) == rule
  expect turning("lea", declined, answered(declined, 0, :waiting)) == rule
  expect turning("lea", new_walk(), answered(new_walk().with_plan(smaller()), 0, :declined("")))
    == rule
}

test "only the secretary releases, and only that plan" {
  rule = "only the secretary releases, and only that plan"
  released = approved_walk().with_stage(:released)
  expect turning("sue", approved_walk(), released) is none
  expect turning(each("lea", "gil"), approved_walk(), released) == rule
  changed = released.with_plan(smaller())
  expect turning("lea", released, changed) is none
  expect turning("lea", released, changed.with_stage(:released)) == rule
}

test "a release isn't reopened without cause" {
  released = approved_walk().with_stage(:released)
  expect turning("sue", released, released.with_stage(:asking)) is none
  expect turning("gil", released, answered(released, 0, :declined("Silage"))) is none
  expect turning(each("lea", "gil"), released, released.with_stage(:asking))
    == "a release isn't reopened without cause"
}

test "only its leader or the secretary cancels a walk" {
  canceled = new_walk().with_stage(:canceled)
  expect turning(each("lea", "sue"), new_walk(), canceled) is none
  expect turning(each("gil", "ann"), new_walk(), canceled)
    == "only its leader or the secretary cancels a walk"
}

test "a walk that changes gets a new revision" {
  saved = approved_walk()
  expect turning("lea", saved, Walk { ..saved, title: "Larches" }) is none
  (user_id, changed) = each(
    ("sue", saved.with_stage(:released)),
    ("lea", saved.with_plan(smaller())),
    ("gil", answered(saved, 0, :approved(all_day()))),
  )

  expect turning(user_id, saved, changed) is none
  expect turning(user_id, saved, Walk { ..changed, revision: saved.revision - each(0, 1) })
    == "a walk that changes gets a new revision"
}

test "a request that changes gets a new revision" {
  rule = "a request that changes gets a new revision"
  declined = Crossing { ..new_walk().crossings[0], answer: :declined("Silage") }
  expect turning("gil", new_walk(), new_walk().with_answer(declined)) == rule

  route = route_from(:aldby, [:coffin_road, :larch_ride, :charcoal_track, :beck_side])
  diverted = approved_walk().with_plan(Plan { ..larch_round(), route })
  expect turning("lea", approved_walk(), diverted) is none
  expect turning("lea", approved_walk(), Walk { ..diverted, dropped: [] }) == rule

  var restored = diverted.with_plan(larch_round())
  expect turning("lea", diverted, restored) is none
  restored.crossings[3].revision = 1
  expect turning("lea", diverted, restored) == rule
}

test "an answer by hand is remembered" {
  rule = "an answer by hand is remembered"
  var restored = rerouted_walk().with_plan(larch_round())
  expect turning("lea", rerouted_walk(), restored) is none
  restored.crossings[0].by_hand = false
  expect turning("lea", rerouted_walk(), restored) == rule

  var forgotten = rerouted_walk().with_stage(:asking)
  forgotten.dropped[0] = forgotten.dropped[0].without_answer_on([:low_garth])
  expect turning(each("lea", "gil", "sue"), rerouted_walk(), forgotten) == rule

  var invented = new_walk().with_plan(smaller())
  invented.crossings[0].by_hand = true
  expect turning("lea", new_walk(), invented) == rule
}

test "a walk that's canceled or over never changes" {
  rule = "a walk that's canceled or over never changes"
  canceled = new_walk().with_stage(:canceled)
  expect turning("lea", new_walk(), canceled, day: 13) is none
  expect turning("lea", new_walk(), canceled, day: 14) == rule
  expect turning("lea", canceled, canceled.with_stage(:asking)) == rule
  expect refusal("sue", saved: canceled, db => hand_over(edit db)) == rule
}

test "only a stretch's landholder writes its gate note" {
  rule = "only a stretch's landholder writes its gate note"
  expect refusal("gil", db => db.gate_notes.put(("1", "larch_ride"), note_by("gil"))) == rule
  expect refusal("gil", db => db.gate_notes.put(("1", "coffin_road"), note_by("lea"))) == rule
  other = each("lea", "sue")
  expect refusal(other, db => db.gate_notes.put(("1", "coffin_road"), note_by("gil"))) == rule
  expect refusal(other, db => db.gate_notes.put(("1", "coffin_road"), note_by(other))) == rule
  expect refusal(other, db => db.gate_notes.remove(("1", "garth_meadows"))) == rule
}

test "a gate note only changes along with its request" {
  rule = "a gate note only changes along with its request"
  expect refusal("gil", db => db.gate_notes.put(("1", "coffin_road"), note_by("gil"))) == rule
  expect refusal("gil", db => db.gate_notes.remove(("1", "garth_meadows"))) == rule

  leg = each(0, 3)
  stopped_by = refusal("gil", db => {
    db.walks.put("1", answered(approved_walk(), leg, :approved(all_day())))
    db.gate_notes.put(("1", "coffin_road"), note_by("gil"))
  })

  expect stopped_by == if leg == 0 { none } else { some(Text(rule)) }
}

test "nobody uses up another leader's asks" {
  tally = Tally { day: march(1), count: 60 }
  expect refusal("lea", db => db.tallies.put("lea", tally)) is none
  expect refusal(each("gil", "sue"), db => db.tallies.put("lea", tally))
    == "nobody uses up another leader's asks"
}

test "nobody uses up another leader's mail" {
  tally = Tally { day: march(1), count: 60 }
  expect refusal("lea", db => db.mail_tallies.put(("lea", "gil"), tally)) is none
  expect refusal(each("gil", "sue"), db => db.mail_tallies.put(("lea", "gil"), tally))
    == "nobody uses up another leader's mail"
}

test "only a stretch's landholder sets its standing terms" {
  rule = "only a stretch's landholder sets its standing terms"
  expect refusal("gil", db => db.standing.put("coffin_road", terms_by("gil"))) is none
  expect refusal(each("gil", "sue"), db => db.standing.remove("beck_side")) is none
  expect refusal("gil", db => db.standing.put("larch_ride", terms_by("gil"))) == rule
  expect refusal("gil", db => db.standing.put("coffin_road", terms_by("lea"))) == rule
  other = each("lea", "sue")
  expect refusal(other, db => db.standing.put("coffin_road", terms_by(other))) == rule
  expect refusal("lea", db => db.standing.remove("beck_side")) == rule
}

fn by_beck_side() -> Plan { from_aldby([:garth_meadows, :beck_side]) }

// Lea's walk by Beck Side, as it would be if this stretch had these standing terms.
fn approved_at_once(stretch: Stretch, terms: StandingTerms = terms_by("gil").terms) -> Walk {
  new_walk().with_plan(by_beck_side(), postings: [Posting { stretch, terms }])
}

test "standing terms approve only their own stretch, as they were set" {
  (rule, set) = ("only a stretch's landholder gives permission for it", terms_by("gil").terms)
  expect turning("lea", new_walk(), approved_at_once(:beck_side)) is none
  expect turning("lea", new_walk(), approved_at_once(:garth_meadows)) == rule
  wider = each(
    StandingTerms { ..set, from: 479 },
    StandingTerms { ..set, until: 721 },
    StandingTerms { ..set, max_party: 16 },
  )

  expect turning("lea", new_walk(), approved_at_once(:beck_side, terms: wider)) == rule
}

test "standing terms never overrule an answer by hand" {
  var overruled = approved_at_once(:beck_side).with_stage(:asking)
  declined = answered(new_walk().with_plan(by_beck_side()), 1, :declined("Silage"))
  overruled = Walk { ..overruled, revision: 9 }
  overruled.crossings[1].revision = 9
  expect turning("gil", declined, overruled) == "an answer by hand is remembered"
  overruled.crossings[1].by_hand = true
  expect turning("lea", declined, overruled)
    == "only a stretch's landholder gives permission for it"
}

test "a standing note only goes to a walk that those terms approve" {
  (is_approved, is_standing) = (each(true, false), each(true, false))
  stopped_by = refusal("lea", saved: new_walk(), db => {
    db.walks.put("1", approved_at_once(if is_approved { :beck_side } else { :tramway }))
    note = if is_standing { note_by("gil") } else { Private<GateNote>.new("gil", "Made up") }
    db.gate_notes.put(("1", "beck_side"), note)
  })

  rule = Text("only a stretch's landholder writes its gate note")
  expect stopped_by == if is_approved and is_standing { none } else { some(rule) }
}

test "only a stretch's landholder closes it, or lifts a closure" {
  rule = "only a stretch's landholder closes it, or lifts a closure"
  expect refusal("gil", db => db.closures.put("beck_side", closed_from(13))) is none
  expect refusal("gil", db => db.closures.remove("coffin_road")) is none
  expect refusal("gil", db => db.closures.put("tramway", closed_from(13))) == rule
  other = each("lea", "sue")
  expect refusal(other, db => db.closures.put("beck_side", closed_from(13))) == rule
  expect refusal(other, db => db.closures.remove("coffin_road")) == rule
}

test "a closure, or its end, reaches every active walk" {
  (rule, released) =
    ("a closure, or its end, reaches every active walk", approved_walk().with_stage(:released))
  stopped = answered(released, 0, :closed("Silage"))
  expect refusal("gil", saved: released, db => db.closures.put("coffin_road", closed_from(13)))
    == rule
  expect refusal("gil", saved: stopped, db => db.closures.remove("coffin_road")) == rule

  stopped_by = refusal("gil", saved: released, db => {
    db.closures.put("coffin_road", closed_from(13))
    db.walks.put("1", stopped)
  })

  expect stopped_by is none
}

test "a request is closed just while a closure covers it" {
  (rule, saved) = ("a request is closed just while a closure covers it", approved_walk())
  expect turning("gil", saved, answered(saved, 0, :closed("Silage"))) == rule
  expect turning("lea", saved, saved.with_plan(round_on(21))) is none
  expect turning("lea", saved, saved.with_plan(Plan { ..larch_round(), date: march(each(14, 20)) }))
    == rule
}

test "nothing that's posted outlasts a change of hands" {
  keeps_terms = each(true, false)
  stopped_by = refusal("sue", db => {
    hand_over(edit db)
    if keeps_terms {
      db.standing.put("beck_side", terms_by("gil"))
    } else {
      db.closures.put("coffin_road", closed_from(14))
    }
  })

  expect stopped_by == "nothing that's posted outlasts a change of hands"
}

test "every refusal is recorded" {
  declined = answered(new_walk(), 3, :declined("Silage"))
  (leader_id, day) = each(("lea", 13), ("ann", 13), ("lea", 14))
  stopped_by = refusal("gil", saved: new_walk(), db => {
    db.walks.put("1", declined)
    db.refusals.put(("garth_meadows", leader_id), [march(day)])
  })

  rule = Text("every refusal is recorded")
  expect stopped_by == if leader_id == "lea" and day == 13 { none } else { some(rule) }
}

test "only its landholder records a refusal, and nobody erases one" {
  rule = "only its landholder records a refusal, and nobody erases one"
  key: (Text, Text) = ("beck_side", "lea")
  expect refusal("gil", db => db.refusals.put(key, [march(12), march(13)])) is none
  expect refusal(each("lea", "sue"), db => db.refusals.put(key, [march(12), march(13)])) == rule
  expect refusal("gil", db => db.refusals.put(key, [march(13)])) == rule
  expect refusal(each("lea", "gil", "sue"), db => db.refusals.remove(key)) == rule
  stopped_by = refusal("sue", db => {
    hand_over(edit db)
    db.refusals.remove(key)
  })

  expect stopped_by is none
}

test "standing terms never approve what was declined" {
  (leader_id, day) = each(("lea", 12), ("ann", 12), ("lea", 13))
  posting = Posting { stretch: :beck_side, terms: terms_by("gil").terms }
  added = Walk(leader_id, "Beck", Plan { ..by_beck_side(), date: march(day) }, postings: [posting])
  rule = Text("standing terms never approve what was declined")
  expect refusal(leader_id, db => db.walks.put("2", added))
    == if leader_id == "lea" and day == 12 { some(rule) } else { none }
}

test "what a leader was last told never goes back" {
  rule = "what a leader was last told never goes back"
  expect refusal("", db => db.last_told.put(each("1", "2"), turn_at(6))) is none
  expect refusal("", db => db.last_told.put("1", turn_at(4))) == rule
  expect refusal("", db => db.last_told.remove("1")) == rule
}
