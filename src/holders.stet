// Who answers for each holding. The secretary names them.
import calls { Edit }
import server/backend { Staff, Tx }
import ../share/holdings { Holding }
import ./calendar
import ./news
import ./state { State }

pub data Tenure { key holding: Holding, holder_id: Text? }

export query list(_: Staff, db: State) -> List<Tenure> {
  Holding.all.map(holding => Tenure { holding, holder_id: db.holder_of(holding) })
}

export mutation assign(
  _: Staff,
  edit db: State,
  edit tx: Tx,
  holding: Holding,
  holder: Edit<Text?>,
) -> Text? {
  holder_id = holder.over(db.holder_of(holding))
  if holder_id == db.holder_of(holding) { return holder_id }
  if holder_id is some(id) and not db.names.has(id) {
    fail calls.invalid("That person no longer has an account.")
  }

  vacate(edit db, edit tx, [holding])
  if holder_id is some(id) {
    db.holders.put(holding.name, id)
    news.announce_waiting(db, edit tx, id, [holding])
  }

  holder_id
}

// Leaves this land with nobody, and ends all that was said of it on the walks that are still open.
pub fn vacate(edit db: State, edit tx: Tx, land: [Holding]) {
  today = calendar.today(tx.now)
  for id in db.walks.all().keys() {
    saved = db.walks.get(id) else panic("no walk is ever erased")
    asked = saved.requests_on(land)
    if asked.is_empty() or saved.status(today).is_closed() { continue }
    news.save_vacated(edit db, edit tx, id, saved, land)

    // Even a request that's waiting may have a note, from an answer that a change of plan ended.
    for crossing in asked { db.gate_notes.remove((id, crossing.ask.stretch.name)) }
  }

  for holding in land { db.holders.remove(holding.name) }
}
