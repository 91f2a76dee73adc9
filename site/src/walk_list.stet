// A list of walks, each of which opens its screen.
import ../../share/wording { day_text, distance_text, party_text }
import ../../src/walks { Summary }
import ./walk_parts { DayLeaf, StatusBadge }

pub view WalkList(walks: [Summary], label: Str) {
  <ul class="tiles" aria-label={label}>
    for walk in walks {
      (plan, route) = (walk.plan, walk.plan.route)
      <li>
        <DayLeaf date={plan.date}/>
        <div>
          <h3><a href="/walks/{walk.id}">{walk.title}</a></h3>
          <p class="muted">
            "{day_text(plan.date)} · {distance_text(route.meters())} from {route.trailhead.title}"
            " · {party_text(plan.party)}"
          </p>
        </div>
        if not walk.status.has_ended() {
          <span class="tally muted">"{walk.permitted} of {route.legs.size} permitted"</span>
        }
        <StatusBadge status={walk.status}/>
      </li>
    }
  </ul>
}
