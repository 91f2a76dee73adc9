// Closures, by which a landholder keeps every walk off a stretch for some days.
import calls
import time { Date }
import server/backend { Now, Tx, User }
import ../share/holdings { Holding }
import ../share/permission { is_closed_on }
import ../share/posting { Closure, not_over }
import ../share/terrain { Stretch }
import ./access
import ./calendar
import ./postings
import ./requests { Reason }
import ./row_specs { ends_rows_on }
import ./state { State }
import ./walk_rules

pub data Closing { first: Date, last: Date, reason: Reason }

const max_closures = 20

// How many active walks cross the stretch on those days. It's refused if the closure would be.
export query walks_at_stake(
  user: User,
  db: State,
  now: Now,
  stretch: Stretch,
  closing: Closing,
) -> Int {
  claim if succeeds { access.holds(db, user, stretch) }

  checked_stake(db, user, stretch, closing, calendar.today(now))
}

// `accepted` is how many walks the page told the landholder that this would stop.
export mutation add(
  user: User,
  edit db: State,
  edit tx: Tx,
  stretch: Stretch,
  closing: Closing,
  accepted: Int,
) {
  claim if succeeds {
    every date: Date {
      if closing.first <= date <= closing.last { is_closed_on(db.closures_of(stretch), date) }
    }
  }

  // It opens no day that's still to come.
  spec day = calendar.today(old tx.now)
  claim if succeeds {
    every date: Date {
      if date >= day and is_closed_on((old db).closures_of(stretch), date) {
        is_closed_on(db.closures_of(stretch), date)
      }
    }
  }

  claim if succeeds {
    every id: Text { postings.is_reviewed(old db, db, id, stretch, false, day) }
  }

  today = calendar.today(tx.now)
  if checked_stake(db, user, stretch, closing, today) != accepted {
    fail calls.invalid(
      "The number of walks that this would stop has just changed. Nothing was saved, so try again."
    )
  }

  added = Closure {
    id: tx.new_id(),
    first: closing.first,
    last: closing.last,
    reason: closing.reason.trim(),
  }

  db.closures.put(stretch.name, not_over(db.closures_of(stretch), today) + [added])
  postings.review_walks(edit db, edit tx, stretch, :new_closure(added))
}

export mutation lift(user: User, edit db: State, edit tx: Tx, stretch: Stretch, id: Text) {
  spec day = calendar.today(old tx.now)
  claim if succeeds {
    every walk_id: Text {
      postings.is_reviewed(old db, db, walk_id, stretch, false, day)
    }
  }

  access.check_holds(db, user, stretch)
  closures = db.closures_of(stretch)
  if not closures.any(it => it.id == id) { fail calls.not_found("That closure has already ended.") }
  db.closures.put(stretch.name, closures.filter(it => it.id != id))
  postings.review_walks(edit db, edit tx, stretch, :other)
}

// Returns how many walks this would stop, if the user may close the stretch so.
fn checked_stake(db: State, user: User, stretch: Stretch, closing: Closing, today: Date) -> Int {
  claim if succeeds { access.holds(db, user, stretch) }

  access.check_holds(db, user, stretch)
  if closing.last < closing.first {
    fail calls.invalid("The last day can't be before the first.", field: "last")
  }

  if closing.last < today {
    fail calls.invalid("That day has already passed.", field: "last")
  }

  if not_over(db.closures_of(stretch), today).size >= max_closures {
    fail calls.invalid("A stretch can have up to {max_closures} closures. Lift one first.")
  }

  count_walks_over(db, stretch, closing, today)
}

fn count_walks_over(db: State, stretch: Stretch, closing: Closing, today: Date) -> Int {
  var count = 0
  for row in db.walks.all_with_key(it => it.holding, stretch.holding.name) {
    saved = row.value()
    is_crossing = saved.crossing(stretch) is not none and not saved.status(today).has_ended()
    if is_crossing and closing.first <= saved.plan.date <= closing.last { count += 1 }
  }

  count
}

// For land that's changing hands.
pub fn remove_all_on(edit db: State, land: [Holding]) {
  claim ends_rows_on(land, (old db).closures, db.closures)

  for stretch in Stretch.all {
    if land.has(stretch.holding) { db.closures.remove(stretch.name) }
  }
}

// `State.rules` only looks at what a change touches. This shows that it's enough: a walk that
// heeded a stretch's closures still does, and so isn't cleared over it on a closed day.
pub proof fn is_never_cleared_while_closed(
  before: State,
  after: State,
  id: Text,
  stretch: Stretch,
  today: Date,
) {
  require walk_rules.heeds_closures_of(before, id, stretch.name, today)
  require before.closures.get(stretch.name) == after.closures.get(stretch.name)
    or walk_rules.heeds_closures_of(after, id, stretch.name, today)
  require before.walks.get(id) == after.walks.get(id)
    or (after.walks.get(id) is some(changed)
      and walk_rules.changes_heed_closures(after, before.walks.get(id), changed)
      and (before.walks.get(id) is not some(previous) or not walk_rules.has_ended(previous, today)))

  // No route uses a stretch twice.
  require before.walks.get(id) is not some(was)
    or every it in was.crossings { was.crossing(it.ask.stretch) == it }

  claim walk_rules.heeds_closures_of(after, id, stretch.name, today)
  claim if after.walks.get(id) is some(saved) and saved.crossing(stretch) is some(crossing) {
    not (saved.status(today) is :cleared
      and is_closed_on(after.closures_of(stretch), crossing.ask.date))
  }
}
