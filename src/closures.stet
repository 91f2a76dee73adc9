// Closures, by which a landholder keeps every walk off a stretch for some days.
import calls
import time { Date }
import server/backend { Now, Tx, User }
import ../share/holdings { Holding }
import ../share/posting { Closure }
import ../share/terrain { Stretch }
import ./access
import ./calendar
import ./news
import ./postings
import ./requests { Reason }
import ./state { State }

pub data Closing { first: Date, last: Date, reason: Reason }

const max_closures = 20

// How many open walks cross the stretch on those days. It's refused if the closure would be.
export query walks_at_stake(
  user: User,
  db: State,
  now: Now,
  stretch: Stretch,
  closing: Closing,
) -> Int {
  claim if succeeds { access.holds(db, user, stretch) }

  checked_stake(db, user, stretch, closing, calendar.today(now)).size
}

// `accepted` is how many walks the page told the landholder that this would stop.
export mutation add(
  user: User,
  edit db: State,
  edit tx: Tx,
  stretch: Stretch,
  closing: Closing,
  accepted: Int,
) {
  today = calendar.today(tx.now)
  stopped = checked_stake(db, user, stretch, closing, today)
  if stopped.size != accepted {
    fail calls.invalid(
      "The number of walks that this would stop has just changed. Nothing was saved, so try again."
    )
  }

  added = Closure {
    id: tx.new_id(),
    first: closing.first,
    last: closing.last,
    reason: closing.reason.trim(),
  }

  db.closures.put(stretch.name, db.posting(stretch).as_of(today).closures + [added])
  postings.review_walks(edit db, edit tx, stretch)
  news.announce_closure(db, edit tx, stopped)
}

export mutation lift(user: User, edit db: State, edit tx: Tx, stretch: Stretch, id: Text) {
  access.check_holds(db, user, stretch)
  closures = db.posting(stretch).closures
  if not closures.any(it => it.id == id) { fail calls.not_found("That closure has already ended.") }
  db.closures.put(stretch.name, closures.filter(it => it.id != id))
  postings.review_walks(edit db, edit tx, stretch)
}

// Returns the ids of the walks that this would stop, if the user may close the stretch so.
fn checked_stake(
  db: State,
  user: User,
  stretch: Stretch,
  closing: Closing,
  today: Date,
) -> List<Text> {
  access.check_holds(db, user, stretch)
  if closing.last < closing.first {
    fail calls.invalid("The last day can't be before the first.", field: "last")
  }

  if closing.last < today {
    fail calls.invalid("That day has already passed.", field: "last")
  }

  if db.posting(stretch).as_of(today).closures.size >= max_closures {
    fail calls.invalid("A stretch can have up to {max_closures} closures. Lift one first.")
  }

  var ids = List<Text>()
  for row in db.walks.all_with_key(it => it.holding, stretch.holding.name) {
    saved = row.value()
    is_crossing = saved.crossing(stretch) is not none and not saved.status(today).is_closed()
    if is_crossing and closing.first <= saved.plan.date <= closing.last { ids.push(row.key()) }
  }

  ids
}

// For land that's changing hands.
pub fn remove_all_on(edit db: State, land: [Holding]) {
  for stretch in Stretch.all {
    if land.has(stretch.holding) { db.closures.remove(stretch.name) }
  }
}
