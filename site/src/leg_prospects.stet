// While a walk is being changed, these say what would become of each stretch's answer.
import icons { Icon }
import ../../share/clock { duration_text }
import ../../share/detour { Detour }
import ../../share/permission { Effect, Situation, crossing_of }
import ../../share/plan { Ask, Plan, Route }
import ../../share/posting { closure_on, posting_of }
import ../../share/wording { breach_text, closure_text, stretches_text }

// An effect's name, and the tone that it's drawn in.
pub table prospect(effect: Effect) -> (Str, Literal) {
  :stands     => ("Approval stands", "success")
  :gained     => ("Fits the offer", "success")
  :at_once    => ("Approved at once", "success")
  :lapses     => ("Would lapse", "danger")
  :closed     => ("Closed", "danger")
  :unresolved => ("No permission", "danger")
  :asked      => ("To be answered", "neutral")
}

pub fn tone_of(situation: Situation, ask: Ask?) -> Literal {
  if ask is some(timed) { prospect(situation.effect_on(timed)).1 } else { "neutral" }
}

// Says what's in the way of this leg, if anything is, and offers a detour.
pub view Obstacle(plan: Plan, index: Size, situation: Situation, on.divert: Route) {
  ask = plan.asks().get(index) else return
  why = obstacle_text(situation, ask) else return

  <p class="obstacle danger">{why}</p>

  barred = detour.barred_on(plan.date, situation)

  if detour.around(plan.route, index, plan.pace, barred: barred) is some(way) {
    <button type="button" class="detour" on.click={on.divert(way.route)}>
      <Icon name={icons.route}/>
      "Go round by {stretches_text(way.via)} ({effect_text(way)})"
    </button>
  } else {
    <p class="muted">"There's no way round it that keeps this start and finish."</p>
  }
}

fn obstacle_text(situation: Situation, ask: Ask) -> Text? {
  if closure_on(posting_of(situation.postings, ask.stretch).closures, ask.date) is some(closure) {
    return closure_text(closure)
  }

  if situation.effect_on(ask) is :at_once { return none }
  match (try crossing_of(situation.crossings, ask.stretch)).answer {
    :approved(terms) | :offered(terms) if not terms.covers(ask) => breach_text(terms, ask)
    :declined(reason) => if reason.is_empty() { "Declined." } else { "Declined: “{reason}”" }
    else => none
  }
}

fn effect_text(way: Detour) -> Text {
  change = difference(way.extra_minutes())
  if way.lost_rest == 0 {
    change
  } else {
    "{change}, with {duration_text(way.lost_rest)} less rest"
  }
}

fn difference(minutes: Int) -> Text {
  if minutes == 0 { return "no longer" }
  "{duration_text(minutes.abs())} {if minutes > 0 { "longer" } else { "shorter" }}"
}
