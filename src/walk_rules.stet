// How one change may alter one walk. `State.rules` holds every change to these, so they're written
// from NOTES.md and not from the code in walk.stet. `before` is none for a new walk. `db` is the
// State before the change, and `new_db` the one after it.
import time { Date }
import ../share/permission { Answer, Crossing, Terms, crossing_of }
import ../share/terrain { Stretch }
import ./state { State }
import ./walk { Walk }

pub fn only_leader_plans(before: Walk?, after: Walk, user_id: Str) -> Bool {
  previous = before else return after.leader_id == user_id
  is_same = after.plan == previous.plan and after.title == previous.title
  after.leader_id == previous.leader_id and (is_same or user_id == previous.leader_id)
}

pub fn asks_follow_plan(before: Walk?, after: Walk) -> Bool {
  if before is some(previous) and previous.plan == after.plan {
    return after.crossings.map(crossing => crossing.ask)
      == previous.crossings.map(crossing => crossing.ask)
  }

  after.plan.problem() is none
    and after.crossings.map(crossing => crossing.ask) == after.plan.asks()
}

pub fn only_holder_permits(
  db: State,
  new_db: State,
  before: Walk?,
  after: Walk,
  user_id: Str,
) -> Bool {
  after.crossings.all(crossing => {
    has_no_new_terms(before, crossing)
      or if crossing.is_by_hand() {
        db.is_holder(user_id, crossing.ask.stretch.holding)
      } else {
        follows_standing_terms(new_db, crossing)
      }
  })
}

// Whether it's approved on just the hours and party that are standing, and wasn't answered by hand.
pub fn follows_standing_terms(db: State, crossing: Crossing) -> Bool {
  set = db.standing.get(crossing.ask.stretch.name)?.terms else return false
  not crossing.is_by_hand()
    and crossing.answer is :approved(terms)
    and (terms.from, terms.until, terms.max_party) == (set.from, set.until, set.max_party)
}

// Whether the note is the stretch's standing note, on a walk that those terms approve.
pub fn is_standing_note(db: State, id: Text, stretch: Stretch) -> Bool {
  crossing = db.walks.get(id)?.crossing(stretch) else return false
  follows_standing_terms(db, crossing)
    and db.gate_notes.get((id, stretch.name)) == db.standing.get(stretch.name)?.note
}

// Whether any terms that it has in force, or on offer, were so before.
pub fn has_no_new_terms(before: Walk?, crossing: Crossing) -> Bool {
  terms = live_terms(crossing.answer) else return true
  is_same_request(before, crossing) or live_terms(earlier_answer(before, crossing)) == terms
}

// An approval whose terms are kept can only be changed by its landholder, or ended by a change of
// hands. That one whose terms are broken doesn't stand is part of the type Crossing.
pub fn kept_approvals_stand(
  db: State,
  new_db: State,
  before: Walk?,
  after: Walk,
  user_id: Str,
) -> Bool {
  after.crossings.all(crossing => {
    keeps_its_approval(before, crossing)
      or db.is_holder(user_id, crossing.ask.stretch.holding)
      or is_asked_afresh(db, new_db, crossing)
  })
}

// Whether it still has any approval that it had, unless it's now outside those terms.
pub fn keeps_its_approval(before: Walk?, crossing: Crossing) -> Bool {
  :approved(terms) = earlier_answer(before, crossing) else return true
  is_same_request(before, crossing)
    or not terms.covers(crossing.ask)
    or crossing.answer == Answer.approved(terms)
}

// While the same thing is asked of the same landholder, nobody else can touch the answer. So a
// leader can only end a refusal by asking something else, and nobody can decline in a landholder's
// name.
pub fn only_holder_answers(
  db: State,
  new_db: State,
  before: Walk?,
  after: Walk,
  user_id: Str,
) -> Bool {
  after.crossings.all(crossing => {
    is_left_alone(before, crossing)
      or db.is_holder(user_id, crossing.ask.stretch.holding)
      or is_asked_afresh(db, new_db, crossing)
  })
}

// Whether it has the answer that it had, or else is a new ask that nobody has declined.
pub fn is_left_alone(before: Walk?, crossing: Crossing) -> Bool {
  if is_same_request(before, crossing) { return true }
  if before?.crossing(crossing.ask.stretch) is some(earlier) and earlier.ask == crossing.ask {
    return crossing.answer == earlier.answer
  }

  crossing.answer is not :declined(_)
}

// Only a change of hands makes the club forget that a stretch was answered by hand, even off the
// route. Only its landholder can make it count as answered.
pub fn hand_answers_are_remembered(
  db: State,
  new_db: State,
  before: Walk?,
  after: Walk,
  user_id: Str,
) -> Bool {
  Stretch.all.all(stretch => {
    match (was_answered(before, stretch), was_answered(after, stretch)) {
      (true, false) => changes_hands(db, new_db, stretch)
      (false, true) => db.is_holder(user_id, stretch.holding)
      else => true
    }
  })
}

pub fn was_answered(saved: Walk?, stretch: Stretch) -> Bool {
  saved is some(found) and latest_request(found, stretch)?.is_by_hand() == true
}

// A refusal is recorded apart from its walk, since it outlasts the answer and speaks for all that
// its leader plans for that day.
pub fn refusals_are_recorded(new_db: State, before: Walk?, after: Walk) -> Bool {
  after.crossings.all(crossing => {
    crossing.answer is not :declined(_)
      or is_same_request(before, crossing)
      or was_declined(new_db, after.leader_id, crossing)
  })
}

// Where a leader has been declined, only an answer by hand brings them new terms.
pub fn heeds_refusals(new_db: State, before: Walk?, after: Walk) -> Bool {
  after.crossings.all(crossing => {
    has_no_new_terms(before, crossing)
      or crossing.is_by_hand()
      or not was_declined(new_db, after.leader_id, crossing)
  })
}

pub fn was_declined(db: State, leader_id: Text, crossing: Crossing) -> Bool {
  db.refusals.get((crossing.ask.stretch.name, leader_id)) is some(days)
    and days.has(crossing.ask.date)
}

// Whether it's closed just if a closure covers its day. A walk with a closed request can't be
// released, by the type Walk.
pub fn heeds_closures(db: State, crossing: Crossing) -> Bool {
  (closures, day) = (db.closures.get(crossing.ask.stretch.name) else [], crossing.ask.date)
  (crossing.answer is :closed(_)) == closures.any(it => it.first <= day and day <= it.last)
}

pub fn changes_heed_closures(new_db: State, before: Walk?, after: Walk) -> Bool {
  after.crossings.all(
    crossing => is_same_request(before, crossing) or heeds_closures(new_db, crossing)
  )
}

// For when the closures of the stretch with this name have changed.
pub fn heeds_closures_of(new_db: State, id: Text, name: Text, today: Date) -> Bool {
  saved = new_db.walks.get(id) else return true
  stretch = Stretch.from_name(name) else return true
  crossing = saved.crossing(stretch) else return true
  has_ended(saved, today) or heeds_closures(new_db, crossing)
}

// Whether the stretch's holding has gone to someone else, or to nobody.
pub fn changes_hands(db: State, new_db: State, stretch: Stretch) -> Bool {
  db.holder_of(stretch.holding) != new_db.holder_of(stretch.holding)
}

// Whether the walk has ended, or else has no answer or gate note on land that has changed hands,
// even off its route. So a walk that crosses there can't be released, by the type Walk.
pub fn inherits_nothing(db: State, new_db: State, id: Text, today: Date) -> Bool {
  saved = new_db.walks.get(id) else return true
  has_ended(saved, today)
    or (saved.crossings.all(it => is_not_inherited(db, new_db, id, it))
      and saved.dropped.all(it => is_not_inherited(db, new_db, id, it)))
}

fn is_not_inherited(db: State, new_db: State, id: Text, crossing: Crossing) -> Bool {
  not changes_hands(db, new_db, crossing.ask.stretch)
    or (crossing.answer is :waiting and not new_db.gate_notes.has((id, crossing.ask.stretch.name)))
}

// Whether each request for land that hasn't changed hands is just as it was, on the route and off
// it.
pub fn others_stand(db: State, new_db: State, before: Walk?, after: Walk) -> Bool {
  previous = before else return false
  are_same_elsewhere(db, new_db, previous.crossings, after.crossings)
    and are_same_elsewhere(db, new_db, previous.dropped, after.dropped)
}

fn are_same_elsewhere(db: State, new_db: State, before: [Crossing], after: [Crossing]) -> Bool {
  before.size == after.size and every i in 0..before.size {
    before[i] == after[i]
      or (before[i].ask == after[i].ask and changes_hands(db, new_db, before[i].ask.stretch))
  }
}

pub fn only_leader_or_secretary_cancels(after: Walk, user_id: Str, is_secretary: Bool) -> Bool {
  after.stage != :canceled or user_id == after.leader_id or is_secretary
}

pub fn only_secretary_releases(before: Walk?, after: Walk, is_secretary: Bool) -> Bool {
  if after.stage != :released { return true }
  previous = before else return false
  after.plan == previous.plan and (previous.stage == :released or is_secretary)
}

// A release only ends when it's taken back, the walk is canceled, the plan changes or a permission
// goes.
pub fn release_stands(before: Walk?, after: Walk, is_secretary: Bool) -> Bool {
  previous = before else return true
  previous.stage != :released
    or after.stage != :asking
    or is_secretary
    or after.plan != previous.plan
    or after.crossings.any(crossing => crossing.answer is not :approved(_))
}

// A release names the revision that its secretary saw, so no other state of the walk may ever have
// that revision. Its title is the one thing that may change under it.
pub fn changes_raise_revision(before: Walk?, after: Walk) -> Bool {
  previous = before else return true
  after.revision > previous.revision or after == Walk { ..previous, title: after.title }
}

// The same goes for an answer, and the request that its landholder saw. A request is remembered
// when its stretch leaves the route, or its revisions would start again when it returned.
pub fn requests_move_on(before: Walk?, after: Walk) -> Bool {
  previous = before else return true
  Stretch.all.all(stretch => request_moves_on(previous, after, stretch))
}

pub fn request_moves_on(before: Walk, after: Walk, stretch: Stretch) -> Bool {
  earlier = latest_request(before, stretch) else return true
  later = latest_request(after, stretch) else return false
  later == earlier or later.revision > earlier.revision
}

// A gate note isn't part of the request, so an old screen only notices a new note by this.
pub fn is_answered_anew(before: Walk?, after: Walk?, stretch: Stretch) -> Bool {
  later = after?.crossing(stretch) else return false
  previous = before else return true
  earlier = latest_request(previous, stretch) else return true
  later.revision > earlier.revision
}

// The same for a change of hands, which also reaches a request that has left the route.
pub fn is_asked_anew(before: Walk?, after: Walk?, stretch: Stretch) -> Bool {
  (some(previous), some(next)) = (before, after) else return false
  earlier = latest_request(previous, stretch) else return false
  later = latest_request(next, stretch) else return false
  later.revision > earlier.revision
}

// Whether the stretch had permission, is still on the route, and has lost it by a change of plan.
pub spec fn is_reopened(before: Walk, after: Walk, stretch: Stretch) -> Bool {
  after.plan != before.plan
    and before.crossing(stretch)?.answer is some(:approved(_))
    and any crossing in after.crossings {
      crossing.ask.stretch == stretch and crossing.answer is not :approved(_)
    }
}

pub fn has_ended(saved: Walk, today: Date) -> Bool {
  saved.stage == :canceled or saved.plan.date < today
}

fn latest_request(saved: Walk, stretch: Stretch) -> Crossing? {
  if saved.crossing(stretch) is some(current) {
    current
  } else {
    crossing_of(saved.dropped, stretch)
  }
}

pub fn is_asked_afresh(db: State, new_db: State, crossing: Crossing) -> Bool {
  crossing.answer is :waiting and changes_hands(db, new_db, crossing.ask.stretch)
}

// Whether the route already had it, with the same ask, answer and revision.
fn is_same_request(before: Walk?, crossing: Crossing) -> Bool {
  before is some(previous) and previous.crossings.has(crossing)
}

fn earlier_answer(before: Walk?, crossing: Crossing) -> Answer {
  previous = before else return :waiting
  previous.crossing(crossing.ask.stretch)?.answer else :waiting
}

fn live_terms(answer: Answer) -> Terms? {
  match answer {
    :approved(terms) | :offered(terms) => terms
    :waiting | :lapsed(_) | :declined(_) | :closed(_) => none
  }
}
