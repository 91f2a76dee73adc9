// Who answers for each holding. The secretary names them.
import calls { Edit }
import server/backend { Staff, Tx }
import ../share/holdings { Holding }
import ./news
import ./state { State }

pub data Tenure { key holding: Holding, holder_id: Text? }

export query list(_: Staff, db: State) -> List<Tenure> {
  Holding.all.map(holding => Tenure { holding, holder_id: db.holder_of(holding) })
}

export mutation assign(
  _: Staff,
  edit db: State,
  edit tx: Tx,
  holding: Holding,
  holder: Edit<Text?>,
) -> Text? {
  holder_id = holder.over(db.holder_of(holding))
  if holder_id is some(id) {
    if not db.names.has(id) { fail calls.invalid("That person no longer has an account.") }
    if not db.is_holder(id, holding) { news.announce_waiting(db, edit tx, id, [holding]) }
    db.holders.put(holding.name, id)
  } else {
    db.holders.remove(holding.name)
  }

  holder_id
}
