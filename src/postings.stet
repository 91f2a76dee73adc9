// What landholders have posted on their stretches, and what that does to the walks over them.
import time { Date }
import server/backend { Now, Tx, User }
import ../share/permission { Crossing, comes_to }
import ../share/posting { Posting, not_over }
import ../share/terrain { Stretch }
import ./audiences { Cause }
import ./calendar
import ./mail_limit
import ./news
import ./row_specs { keeps_walk_and_notes }
import ./standing
import ./state { State }
import ./walk
import ./walk_rules

// There's one for each stretch. Every member gets the same, apart from their own refusals.
export query list(user: User, db: State, now: Now) -> List<Posting> {
  today = calendar.today(now)
  db.postings_for(user.id).map(it => Posting { ..it, closures: not_over(it.closures, today) })
}

// Brings the active walks into line with what's now posted on this stretch.
pub fn review_walks(edit db: State, edit tx: Tx, stretch: Stretch, cause: Cause) {
  spec day = calendar.today(old tx.now)
  claim if succeeds {
    every id: Text {
      is_reviewed(old db, db, id, stretch, cause is :new_note, day)
    }
  }

  claim if succeeds { mail_limit.only_uses_own(old db, db, old tx.user_id) }

  today = calendar.today(tx.now)
  ids = db.walks.all().keys()
  for done, id in ids {
    invariant mail_limit.only_uses_own(old db, db, old tx.user_id)
    invariant every other: Text {
      if ids[..done].has(other) {
        is_reviewed(old db, db, other, stretch, cause is :new_note, today)
      } else {
        keeps_walk_and_notes(old db, db, other)
      }
    }

    review(edit db, edit tx, id, stretch, cause, today)
  }
}

fn review(edit db: State, edit tx: Tx, id: Text, stretch: Stretch, cause: Cause, today: Date) {
  claim is_reviewed(old db, db, id, stretch, cause is :new_note, today)
  claim every other: Text { other == id or keeps_walk_and_notes(old db, db, other) }
  claim mail_limit.only_uses_own(old db, db, old tx.user_id)

  saved = db.walks.get(id) else panic("no walk is ever erased")
  current = saved.crossing(stretch) else return
  if saved.status(today).has_ended() { return }

  reviewed = current.under(db.posting_for(saved.leader_id, stretch))
  if reviewed != current {
    news.save_walk(edit db, edit tx, id, saved.with_answer(reviewed), cause: cause)
    if reviewed.is_permitted() {
      standing.give_note(edit db, id, stretch)
    } else {
      db.gate_notes.remove((id, stretch.name))
    }
  } else if cause is :new_note and has_older_note(db, id, current) {
    renewed = Crossing { ..current, revision: current.revision + 1 }
    news.save_walk(edit db, edit tx, id, saved.with_answer(renewed), cause: cause)
    standing.give_note(edit db, id, stretch)
  } else if cause.closes_on(saved.plan.date) {
    // It was closed already, for the same reason, so there's nothing to save.
    news.announce(edit db, edit tx, id, saved, cause)
  }
}

// An approval that has lapsed counts too, since its landholder's form starts from its note.
fn has_older_note(db: State, id: Text, crossing: Crossing) -> Bool {
  name = crossing.ask.stretch.name
  not crossing.is_by_hand()
    and crossing.answer is :approved(_) | :lapsed(_)
    and db.gate_notes.get((id, name)) != db.standing.get(name)?.note
}

// What `review_walks` does to one walk and its notes. It only touches the request for that stretch,
// on the route of an active walk.
pub spec fn is_reviewed(
  before: State,
  after: State,
  id: Text,
  stretch: Stretch,
  has_new_note: Bool,
  today: Date,
) -> Bool {
  was = before.walks.row(id) else return keeps_walk_and_notes(before, after, id)
  current = was.crossing(stretch) else return keeps_walk_and_notes(before, after, id)
  if walk_rules.has_ended(was, today) { return keeps_walk_and_notes(before, after, id) }

  row = after.walks.row(id) else return false
  now = row.crossing(stretch) else return false
  posting = after.posting_for(was.leader_id, stretch)
  is_due = comes_to(posting, current.ask, current.is_by_hand(), current.answer, now.answer)
  if not is_due or now.ask != current.ask or now.is_by_hand() != current.is_by_hand() {
    return false
  }

  if now == current { return keeps_walk_and_notes(before, after, id) }

  note = after.gate_notes.row((id, stretch.name))
  is_renewed = has_new_note and not now.is_by_hand() and now.answer is :approved(_) | :lapsed(_)
  walk.is_with_answer(was, row, now)
    and (note is none
      or (identical(note, after.standing.row(stretch.name)?.note)
        and (walk_rules.follows_standing_terms(after, now) or is_renewed)))
    and every name: Text {
      name == stretch.name
        or identical(after.gate_notes.row((id, name)), before.gate_notes.row((id, name)))
    }
}
