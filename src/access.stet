// Who may see and do what. Queries and mutations get their rows from these functions, and don't
// test the user themselves.
import calls
import server/backend { User }
import ../share/holdings { Holding }
import ./roles
import ./state { State }
import ./walk { Walk }

pub fn holdings_of(db: State, user: User) -> List<Holding> {
  Holding.all.filter(holding => db.is_holder(user.id, holding))
}

// ## Whole walks, which are for their leaders and the secretary

const no_such_walk = "There's no such walk, or it isn't yours to see."

pub fn leads(user: User, saved: Walk) -> Bool { saved.leader_id == user.id }

pub fn walk(db: State, user: User, id: Str) -> Walk {
  claim if succeeds { result.leader_id == user.id or roles.is_secretary(user.role) }

  saved = db.walks.get(id) else fail calls.not_found(no_such_walk)
  if not (leads(user, saved) or roles.is_secretary(user.role)) { fail calls.not_found(no_such_walk) }
  saved
}

pub fn walks_led(db: State, user: User) -> List<(Text, Walk)> {
  db.walks.all_with_key(it => it.leader, user.id).to_list()
}
