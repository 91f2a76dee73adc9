// The fields and the map with which a leader puts a plan together.
import editing { Draft }
import ../../share/permission { Situation }
import ../../share/plan { Leg, Route }
import ../../share/posting { closed_among }
import ../../share/terrain { Pace, Place, Stretch }
import ../../share/wording { closed_text }
import ../../src/planning { Proposal }
import ./costs
import ./fell_map { ClosedLine, FellMap, RouteLine, WayOn }
import ./leg_prospects { tone_of }
import ./posting_parts { PostingList }
import ./route_editor { RouteEditor }
import ./walk_parts { PlanFigures }

// Its children go at the end.
pub view Planner(edit draft: Draft<Proposal>, situation: Situation, children: view()) {
  live route = @draft.plan.route.value() else Route { trailhead: :aldby }
  live plan = @draft.plan.value()  // This is none while a field is blank or wrong.
  live asks = @plan?.asks() else []
  live day = @draft.plan.date.value()
  live closed = @day.map(date => closed_among(Stretch.all, situation.postings, date)) else []

  fn add(stretch: Stretch) {
    @draft.plan.route.set(Route { ..@route, legs: @route.legs + [Leg { stretch }] })
  }

  <PlanFields draft={edit @draft}/>
  <div class="beside-map map-first">
    <div class="stack">
      <label>
        "Start from"
        <select
          value={@route.trailhead}
          on.change={@draft.plan.route.set(Route { trailhead: value })}
        >
          for place in Place.all if place.is_trailhead {
            <option value={place.name}>{place.title}</option>
          }
        </select>
        if not @route.legs.is_empty() { <small>"Another trailhead starts the route again."</small> }
      </label>
      <RouteEditor
        route={@route}
        plan={@plan}
        situation={situation}
        closed={@closed}
        on.add={add(value)}
        on.change={@draft.plan.route.set(value)}
      />
      if @plan is some(plan) {
        if costs.closures_text(situation.postings, plan) is some(text) {
          <p class="prospect alert danger">{text}</p>
        } else if costs.at_once_text(situation, plan) is some(text) {
          <p class="prospect alert success">{text}</p>
        }
      }
      children()
    </div>
    <aside>
      <FellMap label="Your route">
        for stretch in @route.ways_on() { <WayOn stretch={stretch} on.choose={add(stretch)}/> }
        for i, leg in @route.legs key leg.stretch {
          <RouteLine stretch={leg.stretch} mark="{i + 1}" tone={tone_of(situation, @asks.get(i))}/>
        }
        for stretch in @closed { <ClosedLine stretch={stretch}/> }
      </FellMap>
      if @day is some(date) and not @closed.is_empty() {
        <p class="map-key danger">{closed_text(@closed, date)}</p>
      }
      if @plan is some(plan) { <PlanFigures plan={plan}/> }
    </aside>
  </div>
  <PostingList postings={situation.postings}/>
}

view PlanFields(edit draft: Draft<Proposal>) {
  <div class="plan-fields">
    <div>
      <label>
        "Name of the walk" <input value={edit @draft.title} required autocomplete="off"/>
      </label>
    </div>
    <div><label>"Day" <input type="date" value={edit @draft.plan.date} required/></label></div>
    <div><label>"Start" <input type="time" value={edit @draft.plan.start} required/></label></div>
    <div>
      <label>"Walkers" <input type="number" value={edit @draft.plan.party} required/></label>
    </div>
    <label>
      "Pace"
      <select value={edit @draft.plan.pace}>
        for pace in Pace.all { <option value={pace.name}>{pace.title}</option> }
      </select>
    </label>
  </div>
}
