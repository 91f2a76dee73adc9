// What the walks secretary does.
import calls { Seen }
import server/backend { Now, Staff, Tx }
import ./access
import ./calendar
import ./news
import ./state { State }
import ./walks { Summary, Version }

// Every walk, by day.
export query list(secretary: Staff, db: State, now: Now) -> List<Summary> {
  walks.summaries(db, access.every_walk(db, secretary), calendar.today(now))
}

export mutation release(secretary: Staff, edit db: State, edit tx: Tx, seen: Seen<Version>) {
  // It's refused just if the walk has changed since it was seen, has ended, or lacks a permission.
  claim succeeds
    == ((old db).walks.row(seen.value.id) is some(was)
      and walks.is_active_as_seen(was, seen.value, old tx.now)
      and every crossing in was.crossings { crossing.answer is :approved(_) })
  claim if succeeds { db.walks.row(seen.value.id)?.stage == :released }

  saved = access.any_walk(db, secretary, seen.value.id)
  walks.check_active(saved, tx.now)
  walks.check_unchanged(seen, saved)
  if saved.crossings.first_where(crossing => not crossing.is_permitted()) is some(lacking) {
    fail calls.invalid("There's no permission for {lacking.ask.stretch.title} yet.")
  }

  if saved.stage != :released {
    news.save_walk(edit db, edit tx, seen.value.id, saved.with_stage(:released))
  }
}

// Takes a release back, as for bad weather. The landholders' approvals stand.
export mutation take_back(secretary: Staff, edit db: State, edit tx: Tx, seen: Seen<Version>) {
  claim succeeds
    == ((old db).walks.row(seen.value.id) is some(was)
      and walks.is_active_as_seen(was, seen.value, old tx.now))
  claim if succeeds { db.walks.row(seen.value.id)?.stage == :asking }

  saved = access.any_walk(db, secretary, seen.value.id)
  walks.check_active(saved, tx.now)
  walks.check_unchanged(seen, saved)
  if saved.stage == :released {
    news.save_walk(edit db, edit tx, seen.value.id, saved.with_stage(:asking))
  }
}
