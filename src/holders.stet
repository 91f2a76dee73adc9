// Who answers for each holding. The secretary names them.
import calls { Edit }
import time { Date }
import server/backend { Now, Staff, Tx }
import ../share/holdings { Holding }
import ../share/terrain { Stretch }
import ./calendar
import ./closures
import ./news
import ./refusals
import ./row_specs { ends_rows_on, keeps_walk_and_notes }
import ./standing
import ./state { State }
import ./walk { Walk }
import ./walk_rules

pub data Tenure { key holding: Holding, holder_id: Text? }

export query list(_: Staff, db: State) -> List<Tenure> {
  Holding.all.map(holding => Tenure { holding, holder_id: db.holder_of(holding) })
}

// How many walks would lose an answer if this land changed hands.
export query walks_at_stake(_: Staff, db: State, now: Now, land: List<Holding>) -> Int {
  count_at_stake(db, Holding.all.filter(holding => land.has(holding)), calendar.today(now))
}

fn count_at_stake(db: State, land: [Holding], today: Date) -> Int {
  var count = 0
  for row in db.walks.all() {
    saved = row.value()
    if not saved.status(today).has_ended() and saved.has_answer_on(land) { count += 1 }
  }

  count
}

// `accepted` is how many walks the page told the secretary would lose an answer.
export mutation assign(
  _: Staff,
  edit db: State,
  edit tx: Tx,
  holding: Holding,
  accepted: Int,
  holder: Edit<Text?>,
) -> Text? {
  holder_id = holder.over(db.holder_of(holding))
  if holder_id == db.holder_of(holding) { return holder_id }
  if holder_id is some(id) and not db.names.has(id) {
    fail calls.invalid("That person no longer has an account.")
  }

  hand_over(edit db, edit tx, [holding], holder_id, accepted)
  if holder_id is some(id) { news.announce_waiting(db, edit tx, id, [holding]) }
  holder_id
}

// Gives this land to someone else, or to nobody. Its claims are what `State.rules` needs to know.
pub fn hand_over(edit db: State, edit tx: Tx, land: [Holding], to: Text?, accepted: Int) {
  proved require every holding in land { db.holder_of(holding) != to }
  spec day = calendar.today(old tx.now)
  claim if succeeds {
    every id: Text { walk_rules.inherits_nothing(old db, db, id, day) }
  }

  claim if succeeds {
    every id: Text { is_handed_over(old db, db, id, day) }
  }

  claim if succeeds {
    every key: (Text, Text) {
      identical(db.gate_notes.row(key), (old db).gate_notes.row(key))
        or (db.gate_notes.row(key) is none
          and Stretch.from_name(key.1) is some(stretch)
          and walk_rules.changes_hands(old db, db, stretch)
          and walk_rules.is_asked_anew((old db).walks.row(key.0), db.walks.row(key.0), stretch))
    }
  }

  claim if succeeds {
    every stretch: Stretch {
      if walk_rules.changes_hands(old db, db, stretch) {
        db.standing.row(stretch.name) is none and db.closures.row(stretch.name) is none
      }
    }
  }

  claim if succeeds {
    every name: Text {
      (identical(db.standing.row(name), (old db).standing.row(name))
          and identical(db.closures.row(name), (old db).closures.row(name)))
        or (db.standing.row(name) is none
          and db.closures.row(name) is none
          and Stretch.from_name(name) is some(stretch)
          and walk_rules.changes_hands(old db, db, stretch)
          and every id: Text { walk_rules.heeds_closures_of(db, id, name, day) })
    }
  }

  // It ends the refusals on that land, and no others.
  claim if succeeds {
    every key: (Text, Text) {
      if Stretch.from_name(key.0) is some(stretch)
          and walk_rules.changes_hands(old db, db, stretch) {
        db.refusals.row(key) is none
      } else {
        identical(db.refusals.row(key), (old db).refusals.row(key))
      }
    }
  }

  vacate(edit db, edit tx, land, accepted)
  refusals.remove_all_on(edit db, land)
  if to is some(id) {
    for done, holding in land {
      invariant every other: Holding {
        db.holders.row(other.name)
          == if land[..done].has(other) {
            to
          } else if land.has(other) {
            none
          } else {
            (old db).holders.row(other.name)
          }
      }

      db.holders.put(holding.name, id)
    }
  }

  proof vacating_keeps_rules(old db, db, land, day)
  proof vacating_heeds_closures(old db, db, day)
}

// Leaves this land with nobody, and ends all that was posted on it, or said of it on the walks that
// are still active.
fn vacate(edit db: State, edit tx: Tx, land: [Holding], accepted: Int) {
  spec day = calendar.today(old tx.now)
  claim if succeeds {
    every id: Text { is_vacated(old db, db, id, land, day) }
  }

  claim if succeeds {
    every key: (Text, Text) {
      identical(db.gate_notes.row(key), (old db).gate_notes.row(key))
        or (db.gate_notes.row(key) is none
          and Stretch.from_name(key.1) is some(stretch)
          and land.has(stretch.holding)
          and walk_rules.is_asked_anew((old db).walks.row(key.0), db.walks.row(key.0), stretch))
    }
  }

  claim if succeeds {
    every holding: Holding {
      db.holders.row(holding.name)
        == if land.has(holding) { none } else { (old db).holders.row(holding.name) }
    }
  }

  claim if succeeds { ends_rows_on(land, (old db).standing, db.standing) }
  claim if succeeds { ends_rows_on(land, (old db).closures, db.closures) }

  today = calendar.today(tx.now)
  if count_at_stake(db, land, today) != accepted {
    fail calls.invalid(
      "The number of walks that would lose answers has just changed. Nothing was saved, so try again."
    )
  }

  for done, holding in land {
    invariant every other: Holding {
      db.holders.row(other.name)
        == if land[..done].has(other) { none } else { (old db).holders.row(other.name) }
    }

    db.holders.remove(holding.name)
  }

  standing.remove_all_on(edit db, land)
  closures.remove_all_on(edit db, land)
  ids = db.walks.all().keys()
  for done, id in ids {
    invariant every other: Text {
      if ids[..done].has(other) {
        is_vacated(old db, db, other, land, today)
      } else {
        keeps_walk_and_notes(old db, db, other)
      }
    }

    end_answers(edit db, edit tx, id, land, today)
  }
}

fn end_answers(edit db: State, edit tx: Tx, id: Text, land: [Holding], today: Date) {
  claim is_vacated(old db, db, id, land, today)
  claim every other: Text { other == id or keeps_walk_and_notes(old db, db, other) }

  saved = db.walks.get(id) else panic("no walk is ever erased")
  if saved.status(today).has_ended() or not saved.has_asked_for(land) { return }
  news.save_vacated(edit db, edit tx, id, saved, land)
  remove_notes(edit db, id, saved, land)
}

// Even a request that's waiting may have a note, from an answer that a change of plan ended.
fn remove_notes(edit db: State, id: Text, saved: Walk, land: [Holding]) {
  claim every key: (Text, Text) {
    if key.0 == id and was_asked(saved, key.1, land) {
      db.gate_notes.row(key) is none
    } else {
      identical(db.gate_notes.row(key), (old db).gate_notes.row(key))
    }
  }

  asked = saved.requests_on(land)
  for done, crossing in asked {
    invariant every key: (Text, Text) {
      if key.0 == id and any it in asked[..done] { it.ask.stretch.name == key.1 } {
        db.gate_notes.row(key) is none
      } else {
        identical(db.gate_notes.row(key), (old db).gate_notes.row(key))
      }
    }

    db.gate_notes.remove((id, crossing.ask.stretch.name))
  }
}

// ## For the proofs of `State.rules`

// Whether the walk is as it was, or has changed as a change of hands may change it.
spec fn is_handed_over(before: State, after: State, id: Text, today: Date) -> Bool {
  if identical(after.walks.row(id), before.walks.row(id)) { return true }
  (some(was), some(row)) = (before.walks.row(id), after.walks.row(id)) else return false
  not walk_rules.has_ended(was, today)
    and (row.leader_id, row.title, row.plan) == (was.leader_id, was.title, was.plan)
    and (row.stage == was.stage or row.stage == :asking)
    and row.revision > was.revision
    and walk_rules.asks_follow_plan(was, row)
    and walk_rules.requests_move_on(was, row)
    and walk_rules.others_stand(before, after, was, row)
    and walk_rules.changes_heed_closures(after, was, row)
    and every it: Stretch {
      walk_rules.was_answered(row, it)
        == (walk_rules.was_answered(was, it) and not walk_rules.changes_hands(before, after, it))
    }
    and every it in row.crossings {
      was.crossings.has(it) or walk_rules.is_asked_afresh(before, after, it)
    }
}

// What a change of hands does to one walk and its notes.
spec fn is_vacated(before: State, after: State, id: Text, land: [Holding], today: Date) -> Bool {
  was = before.walks.row(id) else return keeps_walk_and_notes(before, after, id)
  if walk_rules.has_ended(was, today) or not was.has_asked_for(land) {
    return keeps_walk_and_notes(before, after, id)
  }

  after.walks.row(id) is some(row)
    and walk.is_without_answers(was, row, land)
    and every name: Text {
      if was_asked(was, name, land) {
        after.gate_notes.row((id, name)) is none
      } else {
        identical(after.gate_notes.row((id, name)), before.gate_notes.row((id, name)))
      }
    }
}

spec fn was_asked(saved: Walk, stretch_name: Text, land: [Holding]) -> Bool {
  any it in saved.crossings + saved.dropped {
    it.is_on(land) and it.ask.stretch.name == stretch_name
  }
}

proof fn vacating_keeps_rules(before: State, after: State, land: [Holding], today: Date) {
  require every id: Text { is_vacated(before, after, id, land, today) }
  require every it: Stretch {
    walk_rules.changes_hands(before, after, it) == land.has(it.holding)
  }

  claim every id: Text { walk_rules.inherits_nothing(before, after, id, today) }
  claim every id: Text {
    if after.walks.row(id) is some(row) {
      walk_rules.others_stand(before, after, before.walks.row(id), row)
    }
  }

  claim every id: Text {
    if after.walks.row(id) is some(row) {
      before.walks.row(id) is some(was) and every it in row.crossings {
        was.crossings.has(it) or walk_rules.is_asked_afresh(before, after, it)
      }
    }
  }
}

proof fn vacating_heeds_closures(before: State, after: State, today: Date) {
  require every id: Text { walk_rules.inherits_nothing(before, after, id, today) }
  require every it: Stretch {
    if walk_rules.changes_hands(before, after, it) { after.closures.row(it.name) is none }
  }

  require every id: Text {
    if after.walks.row(id) is some(row) {
      before.walks.row(id) is some(was) and every it in row.crossings {
        was.crossings.has(it) or walk_rules.is_asked_afresh(before, after, it)
      }
    }
  }

  claim every id: Text {
    if after.walks.row(id) is some(row) {
      walk_rules.changes_heed_closures(after, before.walks.row(id), row)
    }
  }

  claim every name: Text {
    if Stretch.from_name(name) is some(it) and walk_rules.changes_hands(before, after, it) {
      every id: Text { walk_rules.heeds_closures_of(after, id, name, today) }
    }
  }
}
