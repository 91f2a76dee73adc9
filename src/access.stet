// Who may see and do what. Queries and mutations get their rows from these functions, and don't
// test the user themselves.
import server/backend { User }
import ../share/holdings { Holding }
import ./state { State }

pub fn holdings_of(db: State, user: User) -> List<Holding> {
  Holding.all.filter(holding => db.is_holder(user.id, holding))
}
