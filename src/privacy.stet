// Proves that the queries give away no secret. Each function makes a reply, changes only a secret,
// and makes the reply again. Nothing calls them, and none uses access.stet to say who may know, or
// a mistake there would change the rule along with the code.
import server/backend { Now, Staff, User }
import server/private_rows { Private }
import ../share/holdings { Holding }
import ../share/permission { crossing_of }
import ../share/terrain { Stretch }
import ./calendar
import ./closures { Closing }
import ./desk
import ./holders
import ./postings
import ./requests
import ./standing
import ./state { GateNote, Standing, State }
import ./walk { Walk }
import ./walks

// A refusal could give a secret away too, so it's compared as a reply is.
type Outcome<T, E> = replied(T) | refused(E)

fn outcome<T, E>(query: fn() -> T fails E) -> Outcome<T, E> {
  :replied(query() catch failure { return :refused(failure) })
}

// ## Gate notes
// There's a proof for each query that tells of a walk, a request or a posting. Add one for each new
// query.

pub type NoteChange =
  | on_walk(walk_id: Text, stretch: Text, note: Private<GateNote>?)  // None removes it.
  | standing(stretch: Text, note: Private<GateNote>)

// Makes the change, and returns whether the user mustn't be able to tell. They may if they wrote
// the old note or the new one, or if it's on a walk that they lead, which is released and not yet
// over.
fn change_in_secret(edit db: State, user: User, now: Now, change: NoteChange) -> Bool {
  match change {
    :on_walk(walk_id, stretch, note) => {
      key = (walk_id, stretch)
      is_writer = db.gate_notes.get(key)?.owner == user.id or note?.owner == user.id
      is_due = db.walks.get(walk_id) is some(led)
        and led.leader_id == user.id
        and led.stage == :released
        and calendar.today(now) <= led.plan.date

      if note is some(written) {
        db.gate_notes.put(key, written)
      } else {
        db.gate_notes.remove(key)
      }

      not is_writer and not is_due
    }
    :standing(stretch, note) => {
      was = db.standing.get(stretch) else return false
      db.standing.put(stretch, Standing { terms: was.terms, note })
      was.note.owner != user.id and note.owner != user.id
    }
  }
}

pub fn walk_hides_note(
  edit db: State,
  user: User,
  now: Now,
  change: NoteChange,
  id: Text,
) -> ProofOnly<Bool> fails nothing {
  claim result

  before = outcome(() => walks.details(user, db, now, id))
  if not change_in_secret(edit db, user, now, change) { return proof_only(true) }
  after = outcome(() => walks.details(user, db, now, id))
  proof_only(identical(before, after))
}

// This is all that `walks.locked_out` reads of the State.
pub fn awaited_hides_note(
  edit db: State,
  user: User,
  now: Now,
  change: NoteChange,
  id: Text,
) -> ProofOnly<Bool> fails nothing {
  claim result

  before = outcome(() => walks.awaited(user, db, id))
  if not change_in_secret(edit db, user, now, change) { return proof_only(true) }
  after = outcome(() => walks.awaited(user, db, id))
  proof_only(identical(before, after))
}

pub fn my_walks_hide_note(
  edit db: State,
  user: User,
  now: Now,
  change: NoteChange,
) -> ProofOnly<Bool> fails nothing {
  claim result

  before = outcome(() => walks.mine(user, db, now))
  if not change_in_secret(edit db, user, now, change) { return proof_only(true) }
  after = outcome(() => walks.mine(user, db, now))
  proof_only(identical(before, after))
}

pub fn desk_hides_note(
  edit db: State,
  secretary: Staff,
  now: Now,
  change: NoteChange,
) -> ProofOnly<Bool> fails nothing {
  claim result

  before = outcome(() => desk.list(secretary, db, now))
  if not change_in_secret(edit db, User.of_staff(secretary), now, change) {
    return proof_only(true)
  }

  after = outcome(() => desk.list(secretary, db, now))
  proof_only(identical(before, after))
}

pub fn stake_hides_note(
  edit db: State,
  secretary: Staff,
  now: Now,
  change: NoteChange,
  land: List<Holding>,
) -> ProofOnly<Bool> fails nothing {
  claim result

  before = outcome(() => holders.walks_at_stake(secretary, db, now, land))
  if not change_in_secret(edit db, User.of_staff(secretary), now, change) {
    return proof_only(true)
  }

  after = outcome(() => holders.walks_at_stake(secretary, db, now, land))
  proof_only(identical(before, after))
}

pub fn inbox_hides_note(edit db: State, user: User, now: Now, change: NoteChange) -> ProofOnly<Bool>
    fails nothing {
  claim result

  before = outcome(() => requests.inbox(user, db, now))
  if not change_in_secret(edit db, user, now, change) { return proof_only(true) }
  after = outcome(() => requests.inbox(user, db, now))
  proof_only(identical(before, after))
}

pub fn request_hides_note(
  edit db: State,
  user: User,
  now: Now,
  change: NoteChange,
  id: Text,
  stretch: Stretch,
) -> ProofOnly<Bool> fails nothing {
  claim result

  before = outcome(() => requests.one(user, db, now, id, stretch))
  if not change_in_secret(edit db, user, now, change) { return proof_only(true) }
  after = outcome(() => requests.one(user, db, now, id, stretch))
  proof_only(identical(before, after))
}

pub fn postings_hide_note(
  edit db: State,
  user: User,
  now: Now,
  change: NoteChange,
) -> ProofOnly<Bool> fails nothing {
  claim result

  before = outcome(() => postings.list(user, db, now))
  if not change_in_secret(edit db, user, now, change) { return proof_only(true) }
  prove every it: Stretch {
    identical(db.posting_for(user.id, it), (old db).posting_for(user.id, it))
  }

  after = outcome(() => postings.list(user, db, now))
  proof_only(identical(before, after))
}

pub fn own_terms_hide_note(
  edit db: State,
  user: User,
  now: Now,
  change: NoteChange,
  stretch: Stretch,
) -> ProofOnly<Bool> fails nothing {
  claim result

  before = outcome(() => standing.own(user, db, stretch))
  if not change_in_secret(edit db, user, now, change) { return proof_only(true) }
  after = outcome(() => standing.own(user, db, stretch))
  proof_only(identical(before, after))
}

pub fn closure_stake_hides_note(
  edit db: State,
  user: User,
  now: Now,
  change: NoteChange,
  stretch: Stretch,
  closing: Closing,
) -> ProofOnly<Bool> fails nothing {
  claim result

  before = outcome(() => closures.walks_at_stake(user, db, now, stretch, closing))
  if not change_in_secret(edit db, user, now, change) { return proof_only(true) }
  prove identical(db.closures_of(stretch), (old db).closures_of(stretch))
  after = outcome(() => closures.walks_at_stake(user, db, now, stretch, closing))
  proof_only(identical(before, after))
}

// ## The rest of a walk

// A request, as its landholder opens it, doesn't depend on the walk's title, on the rest of its
// route, or on the neighbors' answers. Once its stretch is off the route, it doesn't depend on the
// walk's day or its release either.
pub fn request_hides_rest_of_walk(
  edit db: State,
  user: User,
  now: Now,
  id: Text,
  stretch: Stretch,
  other: Walk,
) -> ProofOnly<Bool> fails nothing {
  claim result

  saved = db.walks.get(id) else return proof_only(true)
  looks_the_same = other.leader_id == saved.leader_id
    and other.crossing(stretch) == saved.crossing(stretch)
    and if saved.crossing(stretch) is none {
      crossing_of(other.dropped, stretch) == crossing_of(saved.dropped, stretch)
    } else {
      other.plan.date == saved.plan.date and other.stage == saved.stage
    }

  if not looks_the_same { return proof_only(true) }

  before = outcome(() => requests.one(user, db, now, id, stretch))
  db.walks.put(id, other)
  after = outcome(() => requests.one(user, db, now, id, stretch))
  proof_only(identical(before, after))
}
