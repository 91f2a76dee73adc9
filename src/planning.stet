// What a leader does: asking for a walk, and changing it.
import calls
import server/backend { Tx, User }
import ../share/clock { minute_of }
import ../share/plan { Plan }
import ./access
import ./calendar
import ./state { State }
import ./walk { Walk }

pub type Title = walk.Title
pub data Proposal { title: Title, plan: Plan }

// Anyone can join, so this keeps one account from burying the landholders in requests.
const max_open_walks = 20

// Returns the new walk's id.
export mutation propose(user: User, edit db: State, edit tx: Tx, proposal: Proposal) -> Text {
  check_plan(proposal.plan, tx.now)
  (today, time_now) = calendar.local(tx.now)
  if proposal.plan.date == today and minute_of(proposal.plan.start) < minute_of(time_now) {
    fail calls.invalid("That start time has already passed.")
  }

  open = access.walks_led(db, user).count(((_, saved)) => not saved.status(today).is_closed())
  if open >= max_open_walks {
    fail calls.invalid("You can have up to {max_open_walks} walks ahead. Cancel one first.")
  }

  id = tx.new_id()
  db.walks.insert(id, Walk(user.id, proposal.title.trim(), proposal.plan))
  id
}

fn check_plan(wanted: Plan, now: Moment) {
  if wanted.problem() is some(problem) { fail calls.invalid(problem) }
  if wanted.date < calendar.today(now) { fail calls.invalid("That day has already passed.") }
}
