// Walks as their leaders and the secretary see them.
import calls { Seen }
import time { Date }
import server/backend { Now, Tx, User }
import ../share/clock { minute_of }
import ../share/permission { Crossing, is_overstayed, room_to_be_late }
import ../share/plan { Plan }
import ../share/status { Status }
import ../share/terrain { Stretch }
import ./access
import ./account
import ./calendar
import ./news
import ./roles
import ./state { database, State }
import ./walk { Walk }

pub data Summary {
  key id: Text,
  title: Text,
  leader: Text,
  plan: Plan,
  status: Status,
  permitted: Int,  // How many of its stretches have permission.
}

// `holder` is the landholder's name, or none if nobody answers for the holding. `note` is none if
// there's no gate note, or if the user may not read it.
pub data Gate { crossing: Crossing, holder: Text?, note: Text? }

// A walk as someone saw it when they decided about it.
pub data Version { id: Text, revision: Int }

pub data Details {
  version: Version,
  title: Text,
  leader: Text,
  plan: Plan,
  status: Status,
  // The last start that a cleared walk's permissions allowed, once it has passed.
  missed_start: Int?,
  gates: List<Gate>,
  dropped: List<Crossing>,  // The stretches that have left the route.
  is_mine: Bool,
  is_secretary: Bool,
}

// The walks that the user leads, by day.
export query mine(user: User, db: State, now: Now) -> List<Summary> {
  claim succeeds and every summary in result { db.walks.row(summary.id)?.leader_id == user.id }

  summaries(db, access.walks_led(db, user), calendar.today(now))
}

export query details(user: User, db: State, now: Now, id: Text) -> Details {
  claim succeeds
    == (db.walks.row(id) is some(row)
      and (row.leader_id == user.id or roles.is_secretary(user.role)))

  // What a secretary decides on is the saved walk, and is marked with that walk's revision.
  claim if succeeds {
    db.walks.row(id) is some(row)
      and result.version == Version { id, revision: row.revision }
      and result.plan == row.plan
      and result.gates.map(it => it.crossing) == row.crossings
      and result.dropped == row.dropped
  }

  claim if succeeds and result.status == :cleared {
    db.walks.row(id)?.stage == :released and every it in result.gates {
      it.crossing.answer is :approved(terms) and terms.covers(it.crossing.ask)
    }
  }

  // On its day, a cleared walk is too late just if setting off now would overstay a permission.
  claim if succeeds {
    (result.missed_start is not none)
      == (result.status == :cleared
        and calendar.today(now) == result.plan.date
        and overstays(result, minute_of(calendar.local(now).1)))
  }

  claim if succeeds and result.missed_start is some(last) {
    not overstays(result, last) and overstays(result, last + 1)
  }

  (saved, today) = (access.walk(db, user, id), calendar.today(now))
  Details {
    version: Version { id, revision: saved.revision },
    title: saved.title,
    leader: account.name_of(db, saved.leader_id),
    plan: saved.plan,
    status: saved.status(today),
    missed_start: missed_start(saved, now),
    gates: saved.crossings.map(crossing => gate(db, user, id, crossing, today)),
    dropped: saved.dropped,
    is_mine: access.leads(user, saved),
    is_secretary: roles.is_secretary(user.role),
  }
}

// Whether a group that set off at this minute would overstay on some stretch.
spec fn overstays(shown: Details, start: Int) -> Bool {
  any it in shown.gates {
    is_overstayed(it.crossing, start - minute_of(shown.plan.start))
  }
}

// This goes by the server's clock, since a phone's may be wrong.
fn missed_start(saved: Walk, now: Moment) -> Int? {
  (today, time_now) = calendar.local(now)
  if saved.status(today) is not :cleared or today != saved.plan.date { return none }
  last = minute_of(saved.plan.start) + (try room_to_be_late(saved.crossings))
  if minute_of(time_now) > last { last } else { none }
}

fn gate(db: State, user: User, id: Str, crossing: Crossing, today: Date) -> Gate {
  stretch = crossing.ask.stretch
  note = access.released_gate_note(db, user, id, stretch, today) else ""
  Gate {
    crossing,
    holder: db.holder_of(stretch.holding).map(holder_id => account.name_of(db, holder_id)),
    note: if note.is_blank() { none } else { note },
  }
}

// The stretches that are waiting for a landholder whose account is disabled. This isn't part of
// `details`, since a query that takes `db` can't read the accounts.
export query locked_out(user: User, id: Text) -> List<Stretch> {
  awaited(user, database.state(), id).filter_map(((stretch, holder_id)) => {
    if database.members().get(holder_id)?.disabled == true { some(stretch) } else { none }
  })
}

// Each stretch on which it's a landholder's turn, with their id.
pub fn awaited(user: User, db: State, id: Text) -> List<(Stretch, Text)> {
  claim if succeeds {
    db.walks.row(id)?.leader_id == user.id or roles.is_secretary(user.role)
  }

  asked =
    access.walk(db, user, id).crossings.filter(it => it.awaits_answer()).map(it => it.ask.stretch)
  asked.filter_map(stretch => db.holder_of(stretch.holding).map(holder_id => (stretch, holder_id)))
}

// The secretary may cancel a walk too, since its leader may have left the club.
export mutation cancel(user: User, edit db: State, edit tx: Tx, seen: Seen<Version>) {
  claim succeeds
    == ((old db).walks.row(seen.value.id) is some(was)
      and is_active_as_seen(was, seen.value, old tx.now)
      and (was.leader_id == user.id or roles.is_secretary(user.role)))
  claim if succeeds { db.walks.row(seen.value.id)?.stage == :canceled }

  saved = access.walk(db, user, seen.value.id)
  check_active(saved, tx.now)
  check_unchanged(seen, saved)
  news.save_walk(edit db, edit tx, seen.value.id, saved.with_stage(:canceled))
}

pub spec fn is_active_as_seen(saved: Walk, seen: Version, now: Moment) -> Bool {
  saved.revision == seen.revision
    and saved.stage != :canceled
    and calendar.today(now) <= saved.plan.date
}

pub fn check_active(saved: Walk, now: Moment) {
  claim succeeds == (saved.stage != :canceled and calendar.today(now) <= saved.plan.date)

  match saved.status(calendar.today(now)) {
    :canceled => fail calls.invalid("This walk has been canceled.")
    :past => fail calls.invalid("The day of this walk has passed.")
    else => {}
  }
}

pub fn check_unchanged(seen: Seen<Version>, saved: Walk) {
  seen.check_unchanged(Version { id: seen.value.id, revision: saved.revision })
}

pub fn summaries(db: State, found: [(Text, Walk)], today: Date) -> List<Summary> {
  claim every summary in result {
    any pair in found {
      pair.0 == summary.id
        and if summary.status == :cleared {
          pair.1.stage == :released and pair.1.is_fully_permitted()
        }
    }
  }

  listed = found.map(((id, saved)) => Summary {
    id,
    title: saved.title,
    leader: account.name_of(db, saved.leader_id),
    plan: saved.plan,
    status: saved.status(today),
    permitted: saved.crossings.count(crossing => crossing.is_permitted()),
  })

  listed.sorted_by(summary => (summary.plan.date, summary.plan.start))
}
