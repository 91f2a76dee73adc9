// Walks as their leaders and the secretary see them.
import time { Date }
import server/backend { Now, User }
import ../share/permission { Crossing }
import ../share/plan { Plan }
import ../share/status { Status }
import ./access
import ./account
import ./calendar
import ./state { State }
import ./walk { Walk }

pub data Summary {
  key id: Text,
  title: Text,
  leader: Text,
  plan: Plan,
  status: Status,
  permitted: Int,  // How many of its stretches have permission.
}

// `holder` is the landholder's name, or none if nobody answers for the holding.
pub data Gate { crossing: Crossing, holder: Text? }

pub data Details {
  id: Text,
  title: Text,
  leader: Text,
  plan: Plan,
  status: Status,
  gates: List<Gate>,
  is_mine: Bool,
}

// The walks that the user leads, by day.
export query mine(user: User, db: State, now: Now) -> List<Summary> {
  summaries(db, access.walks_led(db, user), calendar.today(now))
}

export query details(user: User, db: State, now: Now, id: Text) -> Details {
  saved = access.walk(db, user, id)
  Details {
    id,
    title: saved.title,
    leader: account.name_of(db, saved.leader_id),
    plan: saved.plan,
    status: saved.status(calendar.today(now)),
    gates: saved.crossings.map(crossing => Gate {
      crossing,
      holder: db.holder_of(crossing.ask.stretch.holding).map(holder => account.name_of(db, holder)),
    }),
    is_mine: access.leads(user, saved),
  }
}

pub fn summaries(db: State, found: [(Text, Walk)], today: Date) -> List<Summary> {
  listed = found.map(((id, saved)) => Summary {
    id,
    title: saved.title,
    leader: account.name_of(db, saved.leader_id),
    plan: saved.plan,
    status: saved.status(today),
    permitted: saved.crossings.count(crossing => crossing.is_permitted()),
  })

  listed.sorted_by(summary => (summary.plan.date, summary.plan.start))
}
