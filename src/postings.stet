// What landholders have posted on their stretches, and what that does to the walks over them.
import time { Date }
import server/backend { Now, Tx, User }
import ../share/permission { Crossing }
import ../share/posting { Posting }
import ../share/terrain { Stretch }
import ./calendar
import ./news
import ./standing
import ./state { State }

// There's one for each stretch, and every member may see them all.
export query list(_: User, db: State, now: Now) -> List<Posting> {
  today = calendar.today(now)
  db.postings().map(posting => posting.as_of(today))
}

// Brings the open walks into line with what's now posted on this stretch.
pub fn review_walks(edit db: State, edit tx: Tx, stretch: Stretch, has_new_note: Bool = false) {
  today = calendar.today(tx.now)
  for id in db.walks.all().keys() { review(edit db, edit tx, id, stretch, has_new_note, today) }
}

fn review(
  edit db: State,
  edit tx: Tx,
  id: Text,
  stretch: Stretch,
  has_new_note: Bool,
  today: Date,
) {
  saved = db.walks.get(id) else panic("no walk is ever erased")
  current = saved.crossing(stretch) else return
  if saved.status(today).is_closed() { return }

  reviewed = current.under(db.posting(stretch))
  if reviewed != current {
    news.save_walk(edit db, edit tx, id, saved.with_answer(reviewed))
    if reviewed.is_permitted() {
      standing.give_note(edit db, id, stretch)
    } else {
      db.gate_notes.remove((id, stretch.name))
    }
  } else if has_new_note and has_older_note(db, id, current) {
    renewed = Crossing { ..current, revision: current.revision + 1 }
    news.save_walk(edit db, edit tx, id, saved.with_answer(renewed), has_new_note: true)
    standing.give_note(edit db, id, stretch)
  }
}

// An approval that has lapsed counts too, since its landholder's form starts from its note.
fn has_older_note(db: State, id: Text, crossing: Crossing) -> Bool {
  name = crossing.ask.stretch.name
  not crossing.is_by_hand()
    and crossing.answer is :approved(_) | :lapsed(_)
    and db.gate_notes.get((id, name)) != db.standing.get(name)?.note
}
