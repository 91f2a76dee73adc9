// The legs of a route that's being planned, and the ways to go on from its end.
import icons { Icon }
import ../../share/clock { duration_text, span_text }
import ../../share/permission { Situation }
import ../../share/plan { Plan, Rest, Route }
import ../../share/posting { Posting, posting_of }
import ../../share/terrain { Stretch }
import ../../share/wording { distance_text, standing_text }
import ./leg_prospects { Obstacle, prospect, tone_of }

const rests: [Rest] = [0, 10, 15, 20, 30, 45, 60, 90, 120]

// Without a plan, the legs are drawn without their times. `closed` is for the chosen day.
pub view RouteEditor(
  route: Route,
  plan: Plan?,
  situation: Situation,
  closed: [Stretch],
  on.add: Stretch,
  on.change: Route,
) {
  <ol class="legs" aria-label="Route">
    for i, leg in route.legs key leg.stretch {
      <LegEditor
        route={route}
        index={i}
        plan={plan}
        situation={situation}
        on.change={on.change(value)}
      />
    }
  </ol>
  <WaysOn route={route} postings={situation.postings} closed={closed} on.add={on.add(value)}/>
}

view LegEditor(route: Route, index: Size, plan: Plan?, situation: Situation, on.change: Route) {
  fn set_rest(rest: Rest) {
    var changed = copy route
    changed.legs[index].rest = rest
    on.change(changed)
  }

  leg = route.legs.get(index) else return
  (stretch, to) = (leg.stretch, route.places()[index + 1])
  is_last = index + 1 == route.legs.size
  ask = (plan?.asks() else []).get(index)

  <li class="tone-{tone_of(situation, ask)}">
    <span class="leg-number">"{index + 1}"</span>
    <div>
      <div class="row">
        <h3>{stretch.title}</h3>
        if ask is some(timed) {
          <time>{span_text(timed.enters, timed.leaves)}</time>
          effect = situation.effect_on(timed)
          (label, tone) = prospect(effect)
          if not situation.crossings.is_empty() or effect is not :asked {
            <span class="badge end {tone}">{label}</span>
          }
        }
      </div>
      <p class="muted">"To {to.title}, over {stretch.holding.title}"</p>
      posting = posting_of(situation.postings, stretch)
      if posting.terms is some(terms) {
        <p class="muted">"Standing terms: {standing_text(terms)}"</p>
        if ask is some(timed)
            and posting.declined_days.has(timed.date)
            and situation.effect_on(timed) is :asked | :lapses {
          <p class="warning">
            "You were declined here for this day, so its landholder is asked by hand."
          </p>
        }
      }
      if plan is some(whole) {
        <Obstacle plan={whole} index={index} situation={situation} on.divert={on.change(value)}/>
      }
      <div class="row">
        if not is_last {
          <select
            class="rest"
            aria-label="Rest after {stretch.title}"
            value={leg.rest}
            on.change={set_rest(value)}
          >
            for rest in rests {
              <option value={rest}>
                if rest == 0 { "No rest" } else { "Rest {duration_text(rest)}" }
              </option>
            }
          </select>
        }
        <button
          type="button"
          class="ghost small"
          aria-label={
            if is_last { "Remove {stretch.title}" } else { "Cut here, at {stretch.title}" }
          }
          on.click={on.change(Route { trailhead: route.trailhead, legs: route.legs[..index] })}
        >
          <Icon name={icons.scissors}/>
          if is_last { "Remove" } else { "Cut here" }
        </button>
      </div>
    </div>
  </li>
}

view WaysOn(route: Route, postings: [Posting], closed: [Stretch], on.add: Stretch) {
  live end = route.end()

  <div class="ways-on">
    <p role="status">
      if route.problem() is none {
        <strong class="success">"The route finishes at {@end.title}."</strong>
        if not route.ways_on().is_empty() { " Or go further:" }
      } else if route.ways_on().is_empty() {
        "Every stretch from {@end.title} has been used. Remove one, and try another way."
      } else {
        <strong>"Where next from {@end.title}?"</strong>
      }
    </p>
    for stretch in route.ways_on() {
      <button type="button" aria-label="Add {stretch.title}" on.click={on.add(stretch)}>
        <Icon name={icons.plus}/>
        <span>
          "{stretch.title} to {stretch.other_end(@end).title}"
          <small>
            {distance_text(stretch.meters)}
            if stretch.climb(@end) > 0 { ", {stretch.climb(@end)} m up" } else { ", downhill" }
            " · {stretch.holding.title}"
          </small>
          if closed.has(stretch) {
            <strong class="danger">"Closed on this day"</strong>
          } else if posting_of(postings, stretch).terms is some(terms) {
            <small>"Standing terms: {standing_text(terms)}"</small>
          }
        </span>
      </button>
    }
  </div>
}
