// Standing terms, which a landholder gives once for every walk over a stretch.
import calls { Seen }
import server/backend { Tx, User }
import server/private_rows { Private }
import ../share/clock { minute_of }
import ../share/holdings { Holding }
import ../share/posting { StandingTerms }
import ../share/terrain { Stretch }
import ./access
import ./audiences { Cause }
import ./calendar
import ./postings
import ./requests { Approval }
import ./row_specs { ends_rows_on }
import ./state { GateNote, Standing, State }
import ./walk { Walk }

// A stretch's terms as its landholder sees them. A change is refused if they've changed since.
pub data OwnTerms { stretch: Stretch, terms: StandingTerms?, gate_note: Text }

export query own(user: User, db: State, stretch: Stretch) -> OwnTerms {
  claim succeeds == access.holds(db, user, stretch)

  access.check_holds(db, user, stretch)
  OwnTerms {
    stretch,
    terms: db.standing.get(stretch.name)?.terms,
    gate_note: access.own_standing_note(db, user, stretch) else "",
  }
}

export mutation save(
  user: User,
  edit db: State,
  edit tx: Tx,
  seen: Seen<OwnTerms>,
  approval: Approval,
) {
  claim if succeeds {
    db.standing.row(seen.value.stretch.name)?.terms == StandingTerms {
      from: minute_of(approval.from),
      until: minute_of(approval.until),
      max_party: approval.max_party,
    }
  }

  spec day = calendar.today(old tx.now)
  claim if succeeds {
    every id: Text {
      postings.is_reviewed(old db, db, id, seen.value.stretch, true, day)
    }
  }

  current = own(user, db, seen.value.stretch)
  seen.check_unchanged(current)
  (from, until) = requests.checked_hours(approval)
  note = trimmed(approval.gate_note)
  db.standing.put(current.stretch.name, Standing {
    terms: StandingTerms { from, until, max_party: approval.max_party },
    note: Private(user.id, note),
  })

  cause: Cause = if note != current.gate_note { :new_note } else { :other }
  postings.review_walks(edit db, edit tx, current.stretch, cause)
}

// The prover can show that it still fits, but the compiler can't, so this counts it once more.
fn trimmed(note: GateNote) -> GateNote {
  claim never panics
  claim result == note.trim()

  GateNote.of(note.trim()) else panic("trimming makes no note longer")
}

// The approvals that they've given stay.
export mutation remove(user: User, edit db: State, seen: Seen<OwnTerms>) {
  claim if succeeds { db.standing.row(seen.value.stretch.name) is none }

  seen.check_unchanged(own(user, db, seen.value.stretch))
  db.standing.remove(seen.value.stretch.name)
}

// For land whose holder can no longer answer for it.
pub fn remove_all_on(edit db: State, land: [Holding]) {
  claim ends_rows_on(land, (old db).standing, db.standing)

  for stretch in Stretch.all {
    if land.has(stretch.holding) { db.standing.remove(stretch.name) }
  }
}

// Gives a walk the note of each stretch that standing terms have just approved. It's a copy, since
// an approval keeps its note when the terms are removed.
pub fn give_notes(edit db: State, id: Text, before: Walk?, after: Walk) {
  claim every key: (Text, Text) {
    if key.0 == id
        and Stretch.from_name(key.1) is some(stretch)
        and is_newly_approved(before, after, stretch) {
      identical(db.gate_notes.row(key), db.standing.row(key.1)?.note)
    } else {
      identical(db.gate_notes.row(key), (old db).gate_notes.row(key))
    }
  }

  for done, stretch in Stretch.all {
    invariant every key: (Text, Text) {
      if key.0 == id
          and Stretch.from_name(key.1) is some(it)
          and Int(it) < done
          and is_newly_approved(before, after, it) {
        identical(db.gate_notes.row(key), db.standing.row(key.1)?.note)
      } else {
        identical(db.gate_notes.row(key), (old db).gate_notes.row(key))
      }
    }

    if is_newly_approved(before, after, stretch) { give_note(edit db, id, stretch) }
  }
}

pub fn is_newly_approved(before: Walk?, after: Walk, stretch: Stretch) -> Bool {
  crossing = after.crossing(stretch) else return false
  crossing.is_by_standing_terms() and before?.crossing(stretch)?.answer != crossing.answer
}

pub fn give_note(edit db: State, id: Text, stretch: Stretch) {
  given = db.standing.get(stretch.name) else panic("the note comes with standing terms")
  db.gate_notes.put((id, stretch.name), given.note)
}
