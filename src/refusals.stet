// The days for which a landholder has declined a leader. Standing terms don't approve that stretch
// for them on those days, on any walk, until the land changes hands.
import server/rules
import ../share/holdings { Holding }
import ../share/plan { Ask }
import ../share/terrain { Stretch }
import ./state { State, database }

pub fn record(edit db: State, leader_id: Text, ask: Ask) {
  claim db.declined_days(leader_id, ask.stretch).has(ask.date)
  claim db.refusals.differs_only_at((old db).refusals, (ask.stretch.name, leader_id))
  claim every day in (old db).declined_days(leader_id, ask.stretch) {
    db.declined_days(leader_id, ask.stretch).has(day)
  }

  days = db.declined_days(leader_id, ask.stretch)
  if not days.has(ask.date) {
    db.refusals.put((ask.stretch.name, leader_id), days + [ask.date])
  }
}

// For a start. It only copies once, since a canceled walk goes on showing a refusal after the land
// has changed hands.
pub fn record_older_once() {
  if database.state().has_copied_refusals { return }
  database.change(rules.no_caller(), (db, _) => record_older(edit db))
}

fn record_older(edit db: State) {
  if db.has_copied_refusals { return }
  db.has_copied_refusals = true
  for saved in db.walks.all().values() {
    for crossing in saved.crossings + saved.dropped {
      if crossing.answer is :declined(_) { record(edit db, saved.leader_id, crossing.ask) }
    }
  }
}

// For land that's changing hands.
pub fn remove_all_on(edit db: State, land: [Holding]) {
  claim every key: (Text, Text) {
    if is_on(land, key) {
      db.refusals.row(key) is none
    } else {
      identical(db.refusals.row(key), (old db).refusals.row(key))
    }
  }

  for key in db.refusals.all().keys() {
    if is_on(land, key) { db.refusals.remove(key) }
  }
}

fn is_on(land: [Holding], key: (Text, Text)) -> Bool {
  Stretch.from_name(key.0) is some(stretch) and land.has(stretch.holding)
}
