// Standing terms, which a landholder gives once for every walk over a stretch.
import calls { Seen }
import server/backend { User }
import server/private_rows { Private }
import ../share/clock { minute_of }
import ../share/holdings { Holding }
import ../share/posting { StandingTerms }
import ../share/terrain { Stretch }
import ./access
import ./requests { Approval }
import ./state { Standing, State }

// A stretch's terms as its landholder sees them. A change is refused if they've changed since.
pub data OwnTerms { stretch: Stretch, terms: StandingTerms?, gate_note: Text }

export query own(user: User, db: State, stretch: Stretch) -> OwnTerms {
  claim succeeds == access.holds(db, user, stretch)

  access.check_holds(db, user, stretch)
  OwnTerms {
    stretch,
    terms: db.standing.get(stretch.name)?.terms,
    gate_note: access.own_standing_note(db, user, stretch) else "",
  }
}

export mutation save(user: User, edit db: State, seen: Seen<OwnTerms>, approval: Approval) {
  claim if succeeds {
    db.standing.row(seen.value.stretch.name)?.terms == StandingTerms {
      from: minute_of(approval.from),
      until: minute_of(approval.until),
      max_party: approval.max_party,
    }
  }

  current = own(user, db, seen.value.stretch)
  seen.check_unchanged(current)
  (from, until) = requests.checked_hours(approval)
  db.standing.put(current.stretch.name, Standing {
    terms: StandingTerms { from, until, max_party: approval.max_party },
    note: Private(user.id, approval.gate_note),
  })
}

// The approvals that they've given stay.
export mutation remove(user: User, edit db: State, seen: Seen<OwnTerms>) {
  seen.check_unchanged(own(user, db, seen.value.stretch))
  db.standing.remove(seen.value.stretch.name)
}

// For land whose holder can no longer answer for it.
pub fn remove_all_on(edit db: State, land: [Holding]) {
  for stretch in Stretch.all {
    if land.has(stretch.holding) { db.standing.remove(stretch.name) }
  }
}
