// The route as a column of gates. Each says in words, by its shape and by its color whether it's
// open.
import icons { Icon }
import ../../share/clock { clock_text, duration_text, minute_of }
import ../../share/permission { Crossing, Situation }
import ../../share/plan { Plan }
import ../../share/wording { answer_label, breach_text }
import ../../src/walks { Details, Gate }

// The gates are drawn as they would be under `tried`, which may be the saved plan.
pub view GateColumn(walk: Details, situation: Situation, tried: Plan) {
  <p class="terminus">"{clock_text(minute_of(tried.start))} {tried.route.trailhead.title}"</p>
  <ol class="gates" aria-label="Gates">
    for i, ask in tried.asks() key ask.stretch {
      gate = walk.gates.get(i) else continue
      <GateCard
        gate={gate}
        after={situation.crossing_for(ask)}
        has_walk_ended={walk.status.has_ended()}
        meets_clock_change={tried.meets_clock_change()}
      />
    }
  </ol>
  <p class="terminus">"{clock_text(tried.finish())} {tried.route.end().title}"</p>
}

view GateCard(gate: Gate, after: Crossing, has_walk_ended: Bool, meets_clock_change: Bool) {
  ask = after.ask
  is_open = after.is_permitted() and not has_walk_ended
  would_lapse = gate.crossing.is_permitted() and not after.is_permitted()

  <li
    class="gate"
    class.open={is_open}
    class.shut={would_lapse or after.answer is :declined(_) | :closed(_)}
  >
    <div class="gate-top">
      <time>{clock_text(ask.enters)}</time>
      <strong class="gate-state">
        if has_walk_ended {
          "Ended"
        } else if would_lapse {
          "Would lapse"
        } else if after.is_by_standing_terms() and after.answer != gate.crossing.answer {
          "Would be approved at once"
        } else {
          "{answer_label(after.answer).0}"
        }
      </strong>
      <GatePicture is_open={is_open}/>
    </div>
    <h2>{ask.stretch.title}</h2>
    <p>"{ask.stretch.holding.title}, to {ask.to().title}"</p>
    if not has_walk_ended {
      <p class="gate-terms">{terms_line(after, meets_clock_change)}</p>
    }
    if is_open and after.is_by_standing_terms() { <p>"By standing terms"</p> }
    if gate.note is some(note) {
      <p class="note"><Icon name={icons.key_round}/><span>{note}</span></p>
    }
  </li>
}

fn terms_line(crossing: Crossing, meets_clock_change: Bool) -> Text {
  match crossing.answer {
    :approved(terms) if meets_clock_change => "Be off by {clock_text(terms.until)}."
    :approved(terms) => {
      spare = duration_text(terms.time_to_spare(crossing.ask))
      "Be off by {clock_text(terms.until)}, with {spare} to spare."
    }
    :lapsed(terms) | :offered(terms) => breach_text(terms, crossing.ask)
    :declined(reason) | :closed(reason) => reason
    :waiting => "The landholder hasn't answered."
  }
}

// A five-bar gate between two posts, which swings back when it's open.
view GatePicture(is_open: Bool) {
  <svg class="gate-picture" viewBox="0 0 120 80" aria-hidden="true">
    <path class="posts" d="M6 6V78M114 6V78"/>
    <path
      class="bars"
      class.swung={is_open}
      d="M14 18H106V66H14ZM14 30H106M14 42H106M14 54H106M14 66L106 18"
    />
  </svg>
}
