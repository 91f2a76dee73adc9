// Who answers for each holding. The secretary names them.
import calls { Edit }
import time { Date }
import server/backend { Now, Staff, Tx }
import ../share/holdings { Holding }
import ./calendar
import ./news
import ./state { State }

pub data Tenure { key holding: Holding, holder_id: Text? }

export query list(_: Staff, db: State) -> List<Tenure> {
  Holding.all.map(holding => Tenure { holding, holder_id: db.holder_of(holding) })
}

// How many walks would lose an answer if this land changed hands.
export query walks_at_stake(_: Staff, db: State, now: Now, land: List<Holding>) -> Int {
  count_at_stake(db, Holding.all.filter(holding => land.has(holding)), calendar.today(now))
}

fn count_at_stake(db: State, land: [Holding], today: Date) -> Int {
  var count = 0
  for row in db.walks.all() {
    saved = row.value()
    if not saved.status(today).is_closed() and saved.has_answer_on(land) { count += 1 }
  }

  count
}

// `accepted` is how many walks the page told the secretary would lose an answer.
export mutation assign(
  _: Staff,
  edit db: State,
  edit tx: Tx,
  holding: Holding,
  accepted: Int,
  holder: Edit<Text?>,
) -> Text? {
  holder_id = holder.over(db.holder_of(holding))
  if holder_id == db.holder_of(holding) { return holder_id }
  if holder_id is some(id) and not db.names.has(id) {
    fail calls.invalid("That person no longer has an account.")
  }

  vacate(edit db, edit tx, [holding], accepted)
  if holder_id is some(id) {
    db.holders.put(holding.name, id)
    news.announce_waiting(db, edit tx, id, [holding])
  }

  holder_id
}

// Leaves this land with nobody, and ends all that was said of it on the walks that are still open.
pub fn vacate(edit db: State, edit tx: Tx, land: [Holding], accepted: Int) {
  today = calendar.today(tx.now)
  if count_at_stake(db, land, today) != accepted {
    fail calls.invalid(
      "The number of walks that would lose answers has just changed. Nothing was saved, so try again."
    )
  }

  for id in db.walks.all().keys() {
    saved = db.walks.get(id) else panic("no walk is ever erased")
    asked = saved.requests_on(land)
    if asked.is_empty() or saved.status(today).is_closed() { continue }
    news.save_vacated(edit db, edit tx, id, saved, land)

    // Even a request that's waiting may have a note, from an answer that a change of plan ended.
    for crossing in asked { db.gate_notes.remove((id, crossing.ask.stretch.name)) }
  }

  for holding in land { db.holders.remove(holding.name) }
}
