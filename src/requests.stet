// Requests as landholders see and answer them. Everything here is about one stretch, and nothing
// says where else the walk goes. Even its title might, so that's left out.
import calls { Seen }
import time { Date, TimeOfDay }
import server/backend { Now, Tx, User }
import server/private_rows { Private }
import ../share/clock { minute_of }
import ../share/permission { Answer, Crossing, Terms }
import ../share/plan { Party }
import ../share/posting { closure_on }
import ../share/status { Outlook }
import ../share/terrain { Stretch }
import ./access { HeldStretch }
import ./account
import ./audiences { Cause }
import ./calendar
import ./news
import ./refusals
import ./state { State }
import ./walk_rules

pub type GateNote = state.GateNote
pub type Reason = Text where it.char_count() <= 300, "Keep it to 300 characters."

// What a landholder saw when they answered. The answer is refused if any of it has changed.
pub data Request { walk_id: Text, crossing: Crossing }

pub data Listed { request: Request, leader: Text, outlook: Outlook, gate_note: Text }

pub data Approval { from: TimeOfDay, until: TimeOfDay, max_party: Party, gate_note: GateNote }

const days_listed_after = 30

// The requests for the user's land, soonest first.
export query inbox(user: User, db: State, now: Now) -> List<Listed> {
  claim succeeds
    and every item in result { access.holds(db, user, item.request.crossing.ask.stretch) }

  today = calendar.today(now)
  recent = access.held_stretches(db, user, today).filter(held => {
    time.days_between(held.crossing.ask.date, today) <= days_listed_after
  })

  recent
    .sorted_by(held => (held.crossing.ask.date, held.crossing.ask.enters))
    .map(held => listed(db, user, held))
}

export query one(user: User, db: State, now: Now, id: Text, stretch: Stretch) -> Listed {
  claim if succeeds {
    result.request.crossing.ask.stretch == stretch and access.holds(db, user, stretch)
  }

  listed(db, user, access.held_stretch(db, user, id, stretch, calendar.today(now)))
}

fn listed(db: State, user: User, held: HeldStretch) -> Listed {
  Listed {
    request: Request { walk_id: held.walk_id, crossing: held.crossing },
    leader: account.name_of(db, held.leader_id),
    outlook: held.outlook,
    gate_note: access.own_gate_note(db, user, held.walk_id, held.crossing.ask.stretch) else "",
  }
}

// Terms that don't fit the request are saved as an offer.
export mutation approve(
  user: User,
  edit db: State,
  edit tx: Tx,
  seen: Seen<Request>,
  approval: Approval,
) {
  claim succeeds
    == (may_answer(old db, user, seen.value, old tx.now)
      and minute_of(approval.from) < minute_of(approval.until))

  // What's saved is the terms that the landholder gave, for the day that they were asked about.
  claim if succeeds {
    saved_crossing(db, seen.value)?.answer is some(:approved(terms) | :offered(terms))
      and terms.date == seen.value.crossing.ask.date
      and terms.from == minute_of(approval.from)
      and terms.until == minute_of(approval.until)
      and terms.max_party == approval.max_party
  }

  // It touches only its own stretch's gate note. Someone else's note, which this landholder can't
  // have read, only gives way to one that says something.
  spec key = (seen.value.walk_id, seen.value.crossing.ask.stretch.name)
  spec is_kept = approval.gate_note.is_blank()
    and (old db).gate_notes.row(key) is some(earlier)
    and earlier.owner != user.id
  claim if succeeds {
    every other: (Text, Text) {
      if other != key or is_kept {
        identical(db.gate_notes.row(other), (old db).gate_notes.row(other))
      } else {
        db.gate_notes.row(other)?.owner == user.id
      }
    }
  }

  current = answerable(db, user, seen, tx.now)
  (from, until) = checked_hours(approval)
  ask = current.crossing.ask
  terms = Terms { date: ask.date, from, until, max_party: approval.max_party }
  own_note = access.own_gate_note(db, user, current.walk_id, ask.stretch) else ""
  cause: Cause = if approval.gate_note.trim() != own_note.trim() { :new_note } else { :other }
  record(edit db, edit tx, current, terms.answer_to(ask), cause: cause)
  is_unseen = access.has_others_gate_note(db, user, current.walk_id, ask.stretch)
  if is_unseen and approval.gate_note.is_blank() { return }

  // A blank note is saved as an empty one, so that the gate sheet doesn't point to it.
  note: GateNote = if approval.gate_note.is_blank() { "" } else { approval.gate_note }
  db.gate_notes.put((current.walk_id, ask.stretch.name), Private(user.id, note))
}

// Returns them as minutes since midnight.
pub fn checked_hours(approval: Approval) -> (Int, Int) {
  (from, until) = (minute_of(approval.from), minute_of(approval.until))
  if until <= from {
    fail calls.invalid("The hours have to end after they begin.", field: "until")
  }

  (from, until)
}

export mutation decline(
  user: User,
  edit db: State,
  edit tx: Tx,
  seen: Seen<Request>,
  reason: Reason,
) {
  claim succeeds == may_answer(old db, user, seen.value, old tx.now)
  claim if succeeds { saved_crossing(db, seen.value)?.answer is some(:declined(_)) }

  current = answerable(db, user, seen, tx.now)
  record(edit db, edit tx, current, :declined(reason.trim()))
  (id, stretch) = (current.walk_id, current.crossing.ask.stretch)
  db.gate_notes.remove((id, stretch.name))
  leader_id = db.walks.get(id)?.leader_id else panic("the request came from this walk")
  refusals.record(edit db, leader_id, current.crossing.ask)
  prove Stretch.from_name(stretch.name) == stretch
  prove walk_rules.is_answered_anew((old db).walks.row(id), db.walks.row(id), stretch)
}

// Whether this is the request as it's saved, on the route of an active walk, on the user's land,
// and not on a day when that's closed.
spec fn may_answer(db: State, user: User, seen: Request, now: Moment) -> Bool {
  stretch = seen.crossing.ask.stretch
  db.walks.row(seen.walk_id) is some(saved)
    and saved.crossing(stretch) == seen.crossing
    and saved.stage != :canceled
    and calendar.today(now) <= saved.plan.date
    and access.holds(db, user, stretch)
    and every it in db.closures.row(stretch.name) else [] {
      not (it.first <= seen.crossing.ask.date <= it.last)
    }
}

spec fn saved_crossing(db: State, request: Request) -> Crossing? {
  db.walks.row(request.walk_id)?.crossing(request.crossing.ask.stretch)
}

// Returns the request as it's saved, if it can be answered and is the one that the landholder saw.
fn answerable(db: State, user: User, seen: Seen<Request>, now: Moment) -> Request {
  claim if succeeds {
    db.walks.row(seen.value.walk_id) is some(saved)
      and saved.crossing(seen.value.crossing.ask.stretch) == seen.value.crossing
      and result == seen.value
  }

  (id, stretch) = (seen.value.walk_id, seen.value.crossing.ask.stretch)
  held = access.held_stretch(db, user, id, stretch, calendar.today(now))
  if why_inactive(held.outlook) is some(reason) { fail calls.invalid(reason) }
  if closure_on(db.closures_of(stretch), held.crossing.ask.date) is not none {
    fail calls.invalid("You've closed this stretch on that day, so it can't be answered.")
  }

  current = Request { walk_id: id, crossing: held.crossing }
  seen.check_unchanged(current)
  current
}

table why_inactive(outlook: Outlook) -> Str? {
  :unconfirmed or :going_ahead => none
  :rerouted                    => "The route no longer crosses this stretch, so it needs no answer."
  :canceled                    => "This walk has been canceled, so it needs no answer."
  :past                        => "The day of this walk has passed."
}

fn record(edit db: State, edit tx: Tx, current: Request, answer: Answer, cause: Cause = :other) {
  claim if saved_crossing(old db, current) == current.crossing {
    saved_crossing(db, current)?.answer == answer
      and saved_crossing(db, current)?.revision == current.crossing.revision + 1
  }

  saved = db.walks.get(current.walk_id) else panic("the request came from this walk")
  news.save_walk(
    edit db,
    edit tx,
    current.walk_id,
    saved.with_answer(current.crossing.answered(answer)),
    cause: cause,
  )
}
