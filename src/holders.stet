// Who answers for each holding. The secretary names them, and handover.stet does what follows.
import calls { Edit }
import server/backend { Now, Staff, Tx }
import ../share/holdings { Holding }
import ./calendar
import ./handover { count_at_stake, hand_over }
import ./news
import ./state { State }

pub data Tenure { key holding: Holding, holder_id: Text? }

export query list(_: Staff, db: State) -> List<Tenure> {
  Holding.all.map(holding => Tenure { holding, holder_id: db.holder_of(holding) })
}

// How many walks would lose an answer if this land changed hands.
export query walks_at_stake(_: Staff, db: State, now: Now, land: List<Holding>) -> Int {
  count_at_stake(db, Holding.all.filter(holding => land.has(holding)), calendar.today(now))
}

// `accepted` is how many walks the page told the secretary would lose an answer.
export mutation assign(
  _: Staff,
  edit db: State,
  edit tx: Tx,
  holding: Holding,
  accepted: Int,
  holder: Edit<Text?>,
) -> Text? {
  holder_id = holder.over(db.holder_of(holding))
  if holder_id == db.holder_of(holding) { return holder_id }
  if holder_id is some(id) and not db.names.has(id) {
    fail calls.invalid("That person no longer has an account.")
  }

  hand_over(edit db, edit tx, [holding], holder_id, accepted)
  if holder_id is some(id) { news.announce_waiting(db, edit tx, id, [holding]) }
  holder_id
}
