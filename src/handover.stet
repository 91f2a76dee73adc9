// A change of hands, which ends all that the land's former holder said of it (rule 14 of NOTES.md).
import calls
import time { Date }
import server/backend { Tx }
import ../share/holdings { Holding }
import ../share/terrain { Stretch }
import ./calendar
import ./closures
import ./news
import ./refusals
import ./row_specs { keeps_walk_and_notes }
import ./standing
import ./state { State }
import ./walk { Walk }
import ./walk_rules

part handover_proofs

// How many walks would lose an answer.
pub fn count_at_stake(db: State, land: [Holding], today: Date) -> Int {
  var count = 0
  for row in db.walks.all() {
    saved = row.value()
    if not saved.status(today).has_ended() and saved.has_answer_on(land) { count += 1 }
  }

  count
}

// Gives this land to someone else, or to nobody. Its claims are what `State.rules` needs to know.
pub fn hand_over(edit db: State, edit tx: Tx, land: [Holding], to: Text?, accepted: Int) {
  proved require every holding in land { db.holder_of(holding) != to }
  spec day = calendar.today(old tx.now)
  claim if succeeds {
    every id: Text { walk_rules.inherits_nothing(old db, db, id, day) }
  }

  claim if succeeds {
    every id: Text { is_handed_over(old db, db, id, day) }
  }

  claim if succeeds {
    every key: (Text, Text) {
      identical(db.gate_notes.row(key), (old db).gate_notes.row(key))
        or (db.gate_notes.row(key) is none
          and Stretch.from_name(key.1) is some(stretch)
          and walk_rules.changes_hands(old db, db, stretch)
          and walk_rules.is_asked_anew((old db).walks.row(key.0), db.walks.row(key.0), stretch))
    }
  }

  claim if succeeds {
    every stretch: Stretch {
      if walk_rules.changes_hands(old db, db, stretch) {
        db.standing.row(stretch.name) is none and db.closures.row(stretch.name) is none
      }
    }
  }

  claim if succeeds {
    every name: Text {
      (identical(db.standing.row(name), (old db).standing.row(name))
          and identical(db.closures.row(name), (old db).closures.row(name)))
        or (db.standing.row(name) is none
          and db.closures.row(name) is none
          and Stretch.from_name(name) is some(stretch)
          and walk_rules.changes_hands(old db, db, stretch)
          and every id: Text { walk_rules.heeds_closures_of(db, id, name, day) })
    }
  }

  // It ends the refusals on that land, and no others.
  claim if succeeds {
    every key: (Text, Text) {
      if Stretch.from_name(key.0) is some(stretch)
          and walk_rules.changes_hands(old db, db, stretch) {
        db.refusals.row(key) is none
      } else {
        identical(db.refusals.row(key), (old db).refusals.row(key))
      }
    }
  }

  if count_at_stake(db, land, calendar.today(tx.now)) != accepted {
    fail calls.invalid(
      "The number of walks that would lose answers has just changed. Nothing was saved, so try again."
    )
  }

  set_holder(edit db, land, to)
  standing.remove_all_on(edit db, land)
  closures.remove_all_on(edit db, land)
  refusals.remove_all_on(edit db, land)
  vacate_walks(edit db, edit tx, land)
  proof vacating_keeps_rules(old db, db, land, day)
  proof vacating_heeds_closures(old db, db, day)
}

fn set_holder(edit db: State, land: [Holding], to: Text?) {
  claim every it: Holding {
    db.holders.row(it.name) == if land.has(it) { to } else { (old db).holders.row(it.name) }
  }

  for done, holding in land {
    invariant every it: Holding {
      db.holders.row(it.name)
        == if land[..done].has(it) { to } else { (old db).holders.row(it.name) }
    }

    if to is some(id) { db.holders.put(holding.name, id) } else { db.holders.remove(holding.name) }
  }
}

// Ends the answers and gate notes for this land, on every active walk.
fn vacate_walks(edit db: State, edit tx: Tx, land: [Holding]) {
  spec day = calendar.today(old tx.now)
  claim if succeeds {
    every id: Text { is_vacated(old db, db, id, land, day) }
  }

  claim if succeeds {
    every key: (Text, Text) {
      identical(db.gate_notes.row(key), (old db).gate_notes.row(key))
        or (db.gate_notes.row(key) is none
          and Stretch.from_name(key.1) is some(stretch)
          and land.has(stretch.holding)
          and walk_rules.is_asked_anew((old db).walks.row(key.0), db.walks.row(key.0), stretch))
    }
  }

  today = calendar.today(tx.now)
  ids = db.walks.all().keys()
  for done, id in ids {
    invariant every other: Text {
      if ids[..done].has(other) {
        is_vacated(old db, db, other, land, today)
      } else {
        keeps_walk_and_notes(old db, db, other)
      }
    }

    vacate_walk(edit db, edit tx, id, land, today)
  }
}

fn vacate_walk(edit db: State, edit tx: Tx, id: Text, land: [Holding], today: Date) {
  claim is_vacated(old db, db, id, land, today)
  claim every other: Text { other == id or keeps_walk_and_notes(old db, db, other) }

  saved = db.walks.get(id) else panic("no walk is ever erased")
  if saved.status(today).has_ended() or not saved.has_asked_for(land) { return }
  news.save_vacated(edit db, edit tx, id, saved, land)
  remove_notes(edit db, id, saved, land)
}

// Even a request that's waiting may have a note, from an answer that a change of plan ended.
fn remove_notes(edit db: State, id: Text, saved: Walk, land: [Holding]) {
  claim every key: (Text, Text) {
    if key.0 == id and was_asked(saved, key.1, land) {
      db.gate_notes.row(key) is none
    } else {
      identical(db.gate_notes.row(key), (old db).gate_notes.row(key))
    }
  }

  asked = saved.requests_on(land)
  for done, crossing in asked {
    invariant every key: (Text, Text) {
      if key.0 == id and any it in asked[..done] { it.ask.stretch.name == key.1 } {
        db.gate_notes.row(key) is none
      } else {
        identical(db.gate_notes.row(key), (old db).gate_notes.row(key))
      }
    }

    db.gate_notes.remove((id, crossing.ask.stretch.name))
  }
}
