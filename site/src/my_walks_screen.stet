// The walks that a member leads.
import icons { Icon }
import ../../share/wording { day_text, distance_text, party_text }
import ../../src/walks { Summary }
import ./layout { Shell }
import ./walk_parts { DayLeaf, StatusBadge }

view MyWalksScreen() at "/walks" in Shell {
  live mine = await Server.walks.mine()
  live ahead = @mine.filter(walk => not walk.status.is_closed())
  live closed = @mine.filter(walk => walk.status.is_closed()).reversed()

  <title>"My walks"</title>
  <header>
    <h1>"My walks"</h1>
    <a class="button primary" href="/plan"><Icon name={icons.plus}/>"Plan a walk"</a>
  </header>
  if @ahead.is_empty() {
    <p class="empty">
      "You have no walks ahead. Plan a route, and each landholder along it will be asked for you."
    </p>
  }
  <WalkList walks={@ahead} label="Ahead"/>
  if not @closed.is_empty() {
    <h2>"Past and canceled"</h2>
    <WalkList walks={@closed} label="Past and canceled"/>
  }
}

view WalkList(walks: [Summary], label: Str) {
  <ul class="tiles" aria-label={label}>
    for walk in walks {
      (plan, route) = (walk.plan, walk.plan.route)
      <li>
        <DayLeaf date={plan.date}/>
        <div>
          <h3><a href="/walks/{walk.id}">{walk.title}</a></h3>
          <p class="muted">
            "{day_text(plan.date)} · {distance_text(route.meters())} from {route.trailhead.title}"
            " · {party_text(plan.party)}"
          </p>
        </div>
        if not walk.status.is_closed() {
          <span class="tally muted">"{walk.permitted} of {route.legs.size} permitted"</span>
        }
        <StatusBadge status={walk.status}/>
      </li>
    }
  </ul>
}
