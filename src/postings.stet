// What landholders have posted on their stretches.
import server/backend { User }
import ../share/posting { Posting }
import ./state { State }

// There's one for each stretch, and every member may see them all.
export query list(_: User, db: State) -> List<Posting> { db.postings() }
