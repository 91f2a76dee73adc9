// The specs and lemmas by which a change of hands is proved to keep `State.rules`.
part of handover

// Whether the walk is as it was, or has changed as a change of hands may change it.
spec fn is_handed_over(before: State, after: State, id: Text, today: Date) -> Bool {
  if identical(after.walks.row(id), before.walks.row(id)) { return true }
  (some(was), some(row)) = (before.walks.row(id), after.walks.row(id)) else return false
  not walk_rules.has_ended(was, today)
    and (row.leader_id, row.title, row.plan) == (was.leader_id, was.title, was.plan)
    and (row.stage == was.stage or row.stage == :asking)
    and row.revision > was.revision
    and walk_rules.asks_follow_plan(was, row)
    and walk_rules.requests_move_on(was, row)
    and walk_rules.others_stand(before, after, was, row)
    and walk_rules.changes_heed_closures(after, was, row)
    and every it: Stretch {
      walk_rules.was_answered(row, it)
        == (walk_rules.was_answered(was, it) and not walk_rules.changes_hands(before, after, it))
    }
    and every it in row.crossings {
      was.crossings.has(it) or walk_rules.is_asked_afresh(before, after, it)
    }
}

// What a change of hands does to one walk and its notes.
spec fn is_vacated(before: State, after: State, id: Text, land: [Holding], today: Date) -> Bool {
  was = before.walks.row(id) else return keeps_walk_and_notes(before, after, id)
  if walk_rules.has_ended(was, today) or not was.has_asked_for(land) {
    return keeps_walk_and_notes(before, after, id)
  }

  after.walks.row(id) is some(row)
    and walk.is_without_answers(was, row, land)
    and every name: Text {
      if was_asked(was, name, land) {
        after.gate_notes.row((id, name)) is none
      } else {
        identical(after.gate_notes.row((id, name)), before.gate_notes.row((id, name)))
      }
    }
}

spec fn was_asked(saved: Walk, stretch_name: Text, land: [Holding]) -> Bool {
  any it in saved.crossings + saved.dropped {
    it.is_on(land) and it.ask.stretch.name == stretch_name
  }
}

proof fn vacating_keeps_rules(before: State, after: State, land: [Holding], today: Date) {
  require every id: Text { is_vacated(before, after, id, land, today) }
  require every it: Stretch {
    walk_rules.changes_hands(before, after, it) == land.has(it.holding)
  }

  claim every id: Text { walk_rules.inherits_nothing(before, after, id, today) }
  claim every id: Text {
    if after.walks.row(id) is some(row) {
      walk_rules.others_stand(before, after, before.walks.row(id), row)
    }
  }

  claim every id: Text {
    if after.walks.row(id) is some(row) {
      before.walks.row(id) is some(was) and every it in row.crossings {
        was.crossings.has(it) or walk_rules.is_asked_afresh(before, after, it)
      }
    }
  }
}

proof fn vacating_heeds_closures(before: State, after: State, today: Date) {
  require every id: Text { walk_rules.inherits_nothing(before, after, id, today) }
  require every it: Stretch {
    if walk_rules.changes_hands(before, after, it) { after.closures.row(it.name) is none }
  }

  require every id: Text {
    if after.walks.row(id) is some(row) {
      before.walks.row(id) is some(was) and every it in row.crossings {
        was.crossings.has(it) or walk_rules.is_asked_afresh(before, after, it)
      }
    }
  }

  claim every id: Text {
    if after.walks.row(id) is some(row) {
      walk_rules.changes_heed_closures(after, before.walks.row(id), row)
    }
  }

  claim every name: Text {
    if Stretch.from_name(name) is some(it) and walk_rules.changes_hands(before, after, it) {
      every id: Text { walk_rules.heeds_closures_of(after, id, name, today) }
    }
  }
}
