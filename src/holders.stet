// Who answers for each holding. The secretary names them.
import calls { Edit }
import time { Date }
import server/backend { Now, Staff, Tx }
import ../share/holdings { Holding }
import ../share/terrain { Stretch }
import ./calendar
import ./closures
import ./news
import ./standing
import ./state { State }
import ./walk { Walk }
import ./walk_rules

pub data Tenure { key holding: Holding, holder_id: Text? }

export query list(_: Staff, db: State) -> List<Tenure> {
  Holding.all.map(holding => Tenure { holding, holder_id: db.holder_of(holding) })
}

// How many walks would lose an answer if this land changed hands.
export query walks_at_stake(_: Staff, db: State, now: Now, land: List<Holding>) -> Int {
  count_at_stake(db, Holding.all.filter(holding => land.has(holding)), calendar.today(now))
}

fn count_at_stake(db: State, land: [Holding], today: Date) -> Int {
  var count = 0
  for row in db.walks.all() {
    saved = row.value()
    if not saved.status(today).is_closed() and saved.has_answer_on(land) { count += 1 }
  }

  count
}

// `accepted` is how many walks the page told the secretary would lose an answer.
export mutation assign(
  _: Staff,
  edit db: State,
  edit tx: Tx,
  holding: Holding,
  accepted: Int,
  holder: Edit<Text?>,
) -> Text? {
  holder_id = holder.over(db.holder_of(holding))
  if holder_id == db.holder_of(holding) { return holder_id }
  if holder_id is some(id) and not db.names.has(id) {
    fail calls.invalid("That person no longer has an account.")
  }

  vacate(edit db, edit tx, [holding], accepted)
  if holder_id is some(id) {
    db.holders.put(holding.name, id)
    news.announce_waiting(db, edit tx, id, [holding])
  }

  proof vacating_keeps_rules(old db, db, [holding], calendar.today(tx.now))
  holder_id
}

// Leaves this land with nobody, and ends all that was posted on it, or said of it on the walks that
// are still open.
pub fn vacate(edit db: State, edit tx: Tx, land: [Holding], accepted: Int) {
  spec day = calendar.today(old tx.now)
  claim if succeeds {
    every id: Text { is_vacated(old db, db, id, land, day) }
  }

  claim if succeeds {
    every key: (Text, Text) {
      identical(db.gate_notes.row(key), (old db).gate_notes.row(key))
        or (db.gate_notes.row(key) is none
          and Stretch.from_name(key.1) is some(stretch)
          and land.has(stretch.holding)
          and walk_rules.is_asked_anew((old db).walks.row(key.0), db.walks.row(key.0), stretch))
    }
  }

  claim if succeeds {
    every holding: Holding {
      db.holders.row(holding.name)
        == if land.has(holding) { none } else { (old db).holders.row(holding.name) }
    }
  }

  today = calendar.today(tx.now)
  if count_at_stake(db, land, today) != accepted {
    fail calls.invalid(
      "The number of walks that would lose answers has just changed. Nothing was saved, so try again."
    )
  }

  for done, holding in land {
    invariant every other: Holding {
      db.holders.row(other.name)
        == if land[..done].has(other) { none } else { (old db).holders.row(other.name) }
    }

    db.holders.remove(holding.name)
  }

  standing.remove_all_on(edit db, land)
  closures.remove_all_on(edit db, land)
  ids = db.walks.all().keys()
  for done, id in ids {
    invariant every other: Text {
      if ids[..done].has(other) {
        is_vacated(old db, db, other, land, today)
      } else {
        is_untouched(old db, db, other)
      }
    }

    end_answers(edit db, edit tx, id, land, today)
  }
}

fn end_answers(edit db: State, edit tx: Tx, id: Text, land: [Holding], today: Date) {
  claim is_vacated(old db, db, id, land, today)
  claim every other: Text { other == id or is_untouched(old db, db, other) }

  saved = db.walks.get(id) else panic("no walk is ever erased")
  if saved.status(today).is_closed() or not saved.has_asked_for(land) { return }
  news.save_vacated(edit db, edit tx, id, saved, land)
  remove_notes(edit db, id, saved, land)
}

// Even a request that's waiting may have a note, from an answer that a change of plan ended.
fn remove_notes(edit db: State, id: Text, saved: Walk, land: [Holding]) {
  claim every key: (Text, Text) {
    if key.0 == id and was_asked(saved, key.1, land) {
      db.gate_notes.row(key) is none
    } else {
      identical(db.gate_notes.row(key), (old db).gate_notes.row(key))
    }
  }

  asked = saved.requests_on(land)
  for done, crossing in asked {
    invariant every key: (Text, Text) {
      if key.0 == id and any it in asked[..done] { it.ask.stretch.name == key.1 } {
        db.gate_notes.row(key) is none
      } else {
        identical(db.gate_notes.row(key), (old db).gate_notes.row(key))
      }
    }

    db.gate_notes.remove((id, crossing.ask.stretch.name))
  }
}

// ## For the proofs of `State.rules`

// What a change of hands does to one walk and its notes.
spec fn is_vacated(before: State, after: State, id: Text, land: [Holding], today: Date) -> Bool {
  was = before.walks.row(id) else return is_untouched(before, after, id)
  if walk_rules.is_closed(was, today) or not was.has_asked_for(land) {
    return is_untouched(before, after, id)
  }

  after.walks.row(id) is some(row)
    and walk.is_without_answers(was, row, land)
    and every name: Text {
      if was_asked(was, name, land) {
        after.gate_notes.row((id, name)) is none
      } else {
        identical(after.gate_notes.row((id, name)), before.gate_notes.row((id, name)))
      }
    }
}

spec fn was_asked(saved: Walk, stretch_name: Text, land: [Holding]) -> Bool {
  any it in saved.crossings + saved.dropped {
    it.is_on(land) and it.ask.stretch.name == stretch_name
  }
}

spec fn is_untouched(before: State, after: State, id: Text) -> Bool {
  identical(after.walks.row(id), before.walks.row(id)) and every name: Text {
    identical(after.gate_notes.row((id, name)), before.gate_notes.row((id, name)))
  }
}

pub proof fn vacating_keeps_rules(before: State, after: State, land: [Holding], today: Date) {
  require every id: Text { is_vacated(before, after, id, land, today) }
  require every it: Stretch {
    walk_rules.changes_hands(before, after, it) == land.has(it.holding)
  }

  claim every id: Text { walk_rules.inherits_nothing(before, after, id, today) }
  claim every id: Text {
    if after.walks.row(id) is some(row) {
      walk_rules.others_stand(before, after, before.walks.row(id), row)
    }
  }

  claim every id: Text {
    if (before.walks.row(id), after.walks.row(id)) is (some(was), some(row)) {
      every it in row.crossings {
        was.crossings.has(it) or walk_rules.is_asked_afresh(before, after, it)
      }
    }
  }
}
