// The fields and the map with which a leader puts a plan together.
import editing { Draft }
import ../../share/permission { Situation }
import ../../share/plan { Leg, Route }
import ../../share/terrain { Pace, Place, Stretch }
import ../../src/planning { Proposal }
import ./fell_map { FellMap, RouteLine, WayOn }
import ./leg_prospects { tone_of }
import ./route_editor { RouteEditor }
import ./walk_parts { PlanFigures }

// Its children go at the end.
pub view Planner(edit draft: Draft<Proposal>, situation: Situation, children: view()) {
  live route = @draft.plan.route.value() else Route { trailhead: :aldby }
  live plan = @draft.plan.value()  // This is none while a field is blank or wrong.
  live asks = @plan?.asks() else []

  fn add(stretch: Stretch) {
    @draft.plan.route.set(Route { ..@route, legs: @route.legs + [Leg { stretch }] })
  }

  <PlanFields draft={edit @draft}/>
  <div class="beside-map map-first">
    <div class="stack">
      <label>
        "Start from"
        <select
          value={@route.trailhead}
          on.change={@draft.plan.route.set(Route { trailhead: value })}
        >
          for place in Place.all if place.is_trailhead {
            <option value={place.name}>{place.title}</option>
          }
        </select>
        if not @route.legs.is_empty() { <small>"Another trailhead starts the route again."</small> }
      </label>
      <RouteEditor
        route={@route}
        plan={@plan}
        situation={situation}
        on.add={add(value)}
        on.change={@draft.plan.route.set(value)}
      />
      children()
    </div>
    <aside>
      <FellMap label="Your route">
        for stretch in @route.ways_on() { <WayOn stretch={stretch} on.choose={add(stretch)}/> }
        for i, leg in @route.legs key leg.stretch {
          <RouteLine stretch={leg.stretch} mark="{i + 1}" tone={tone_of(situation, @asks.get(i))}/>
        }
      </FellMap>
      if @plan is some(plan) { <PlanFigures plan={plan}/> }
    </aside>
  </div>
}

view PlanFields(edit draft: Draft<Proposal>) {
  <div class="plan-fields">
    <div>
      <label>
        "Name of the walk" <input value={edit @draft.title} required autocomplete="off"/>
      </label>
    </div>
    <div><label>"Day" <input type="date" value={edit @draft.plan.date} required/></label></div>
    <div><label>"Start" <input type="time" value={edit @draft.plan.start} required/></label></div>
    <div>
      <label>"Walkers" <input type="number" value={edit @draft.plan.party} required/></label>
    </div>
    <label>
      "Pace"
      <select value={edit @draft.plan.pace}>
        for pace in Pace.all { <option value={pace.name}>{pace.title}</option> }
      </select>
    </label>
  </div>
}
