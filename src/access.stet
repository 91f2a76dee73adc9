// Who may see and do what. Queries and mutations get their rows from these functions, and don't
// test the user themselves.
import calls
import time { Date }
import server/backend { Staff, User }
import server/private_rows { Private }
import ../share/holdings { Holding }
import ../share/permission { Crossing, crossing_of }
import ../share/status { Outlook, Status }
import ../share/terrain { Stretch }
import ./roles
import ./state { GateNote, State }
import ./walk { Walk }

pub fn holdings_of(db: State, user: User) -> List<Holding> {
  Holding.all.filter(holding => db.is_holder(user.id, holding))
}

// ## Whole walks, which are for their leaders and the secretary

const no_such_walk = "There's no such walk, or it isn't yours to see."

pub fn leads(user: User, saved: Walk) -> Bool { saved.leader_id == user.id }

pub fn walk(db: State, user: User, id: Str) -> Walk {
  claim if succeeds { result.leader_id == user.id or roles.is_secretary(user.role) }

  saved = db.walks.get(id) else fail calls.not_found(no_such_walk)
  if not (leads(user, saved) or roles.is_secretary(user.role)) {
    fail calls.not_found(no_such_walk)
  }

  saved
}

pub fn walk_to_change(db: State, user: User, id: Str) -> Walk {
  saved = walk(db, user, id)
  if not leads(user, saved) { fail calls.forbidden("Only its leader can change a walk.") }
  saved
}

pub fn walks_led(db: State, user: User) -> List<(Text, Walk)> {
  db.walks.all_with_key(it => it.leader, user.id).to_list()
}

// The walk as it may be mailed, which is only to its leader, and only while it's cleared.
pub fn cleared_walk_led_by(db: State, member_id: Str, id: Str, today: Date) -> Walk? {
  saved = try db.walks.get(id)
  if saved.leader_id == member_id and saved.status(today) is :cleared { saved } else { none }
}

pub fn any_walk(db: State, _secretary: Staff, id: Str) -> Walk {
  db.walks.get(id) else fail calls.not_found(no_such_walk)
}

pub fn every_walk(db: State, _secretary: Staff) -> List<(Text, Walk)> { db.walks.all().to_list() }

// ## Single stretches, which are for their landholders

// All that a landholder may learn of a walk.
pub data HeldStretch { walk_id: Text, leader_id: Text, crossing: Crossing, outlook: Outlook }

const no_such_request = "There's no such request for your land."

// For claims. It reads the table itself, so that a mistake in `is_holder` can't change them too.
pub spec fn holds(db: State, user: User, stretch: Stretch) -> Bool {
  db.holders.row(stretch.holding.name) == user.id
}

// For posting on a stretch. Anyone can see that it exists, so there's nothing to hide.
pub fn check_holds(db: State, user: User, stretch: Stretch) {
  claim succeeds == holds(db, user, stretch)

  if not db.is_holder(user.id, stretch.holding) {
    fail calls.forbidden("You don't answer for {stretch.title}.")
  }
}

pub fn held_stretch(db: State, user: User, id: Str, stretch: Stretch, today: Date) -> HeldStretch {
  claim if succeeds {
    result.crossing.ask.stretch == stretch and holds(db, user, stretch)
  }

  if not db.is_holder(user.id, stretch.holding) { fail calls.not_found(no_such_request) }
  saved = db.walks.get(id) else fail calls.not_found(no_such_request)
  stretch_of(id, saved, stretch, today) else fail calls.not_found(no_such_request)
}

pub fn held_stretches(db: State, user: User, today: Date) -> List<HeldStretch> {
  claim every held in result { holds(db, user, held.crossing.ask.stretch) }

  var found = List<HeldStretch>()
  for stretch in Stretch.all {
    if not db.is_holder(user.id, stretch.holding) { continue }
    for row in db.walks.all_with_key(it => it.holding, stretch.holding.name) {
      if stretch_of(row.key(), row.value(), stretch, today) is some(held) { found.push(held) }
    }
  }

  found
}

// Once a stretch has left the route, its landholder learns nothing more of the walk.
fn stretch_of(id: Str, saved: Walk, stretch: Stretch, today: Date) -> HeldStretch? {
  (crossing, outlook) = if saved.crossing(stretch) is some(current) {
    (current, outlook_of(saved.status(today)))
  } else {
    (try crossing_of(saved.dropped, stretch), Outlook.rerouted)
  }

  HeldStretch { walk_id: id, leader_id: saved.leader_id, crossing, outlook }
}

// A landholder isn't told whether their neighbors have declined, or have yet to answer.
table outlook_of(status: Status) -> Outlook {
  :asking or :blocked or :ready => :unconfirmed
  :cleared                      => :going_ahead
  :canceled                     => :canceled
  :past                         => :past
}

// ## Gate notes

pub fn own_gate_note(db: State, user: User, id: Str, stretch: Stretch) -> Text? {
  claim if result is not none { db.gate_notes.row((id, stretch.name))?.owner == user.id }

  stored = try db.gate_notes.get((id, stretch.name))
  Text(try stored.read(private_rows.read_as(user.id)))
}

pub fn own_standing_note(db: State, user: User, stretch: Stretch) -> Text? {
  claim if result is not none { db.standing.row(stretch.name)?.note.owner == user.id }

  stored = try db.standing.get(stretch.name)
  Text(try stored.note.read(private_rows.read_as(user.id)))
}

// Whether it has a note from an earlier landholder, which the user can't read. Only an older
// release left those behind when a holding changed hands.
pub fn has_others_gate_note(db: State, user: User, id: Str, stretch: Stretch) -> Bool {
  db.gate_notes.get((id, stretch.name)) is some(stored) and stored.owner != user.id
}

// For the gate sheet, which may say that there's a note, but not what's in it. This reads no note,
// and only tells an empty one from the rest.
pub fn has_gate_note(db: State, id: Str, stretch: Stretch) -> Bool {
  db.gate_notes.get((id, stretch.name)) is some(stored)
    and stored != Private<GateNote>(stored.owner, "")
}

// A landholder's note as the leader gets it. It's none for anyone else, and until the release.
pub fn released_gate_note(db: State, user: User, id: Str, stretch: Stretch, today: Date) -> Text? {
  claim if result is not none {
    db.walks.row(id) is some(led)
      and led.leader_id == user.id
      and led.stage == :released
      and today <= led.plan.date
      and led.crossing(stretch) is not none
  }

  saved = try db.walks.get(id)
  is_due = leads(user, saved) and saved.status(today) is :cleared
  if not is_due or saved.crossing(stretch) is none { return none }
  stored = try db.gate_notes.get((id, stretch.name))
  Text(try stored.read(private_rows.read_as(stored.owner)))
}
