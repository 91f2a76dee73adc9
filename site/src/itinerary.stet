// A walk's stretches in order, each with what its landholder has said.
import icons { Icon }
import ../../share/clock { duration_text, span_text }
import ../../share/permission { Crossing }
import ../../share/terrain { Stretch }
import ../../share/wording { answer_label, breach_text, terms_text }
import ../../src/walks { Details, Gate }
import ./walk_parts { AnswerBadge, HoursBar }

// `locked_out` has the stretches that are waiting for someone whose account is disabled.
pub view Itinerary(walk: Details, locked_out: [Stretch]) {
  <ol class="legs" aria-label="Stretches">
    for i, gate in walk.gates key gate.crossing.ask.stretch {
      is_last = i + 1 == walk.gates.size
      rest = if is_last { 0 } else { walk.plan.route.legs[i].rest }
      <LegRow
        gate={gate}
        number={i + 1}
        rest={rest}
        is_locked_out={locked_out.has(gate.crossing.ask.stretch)}
      />
    }
  </ol>
}

view LegRow(gate: Gate, number: Int, rest: Int, is_locked_out: Bool) {
  ask = gate.crossing.ask

  <li class="tone-{answer_label(gate.crossing.answer).1}">
    <span class="leg-number">"{number}"</span>
    <div>
      <div class="row">
        <h3>{ask.stretch.title}</h3>
        <time>{span_text(ask.enters, ask.leaves)}</time>
        <AnswerBadge crossing={gate.crossing}/>
      </div>
      <p class="muted">
        "To {ask.to().title}, over {ask.stretch.holding.title}"
        if gate.holder is some(name) { " ({name})" }
      </p>
      if gate.holder is none and gate.crossing.awaits_answer() {
        <p class="warning">
          "Nobody answers for this holding yet. The secretary can name someone."
        </p>
      } else if is_locked_out {
        <p class="warning">
          "This landholder can't sign in. The secretary can enable them, or name someone else."
        </p>
      }
      <AnswerText crossing={gate.crossing}/>
      if gate.note is some(note) {
        <p class="gate-note"><Icon name={icons.key_round}/><span>{note}</span></p>
      }
      if rest > 0 {
        <p class="muted">"Then {duration_text(rest)} of rest at {ask.to().title}."</p>
      }
    </div>
  </li>
}

view AnswerText(crossing: Crossing) {
  match crossing.answer {
    :waiting => {}
    :approved(terms) => {
      <p class="answer">"Permitted {terms_text(terms)}."</p>
      <HoursBar ask={crossing.ask} terms={terms}/>
    }
    :offered(terms) => {
      <p class="answer">"Would permit {terms_text(terms)}. {breach_text(terms, crossing.ask)}"</p>
      <HoursBar ask={crossing.ask} terms={terms}/>
    }
    :lapsed(terms) => {
      <p class="answer">
        "A change broke its terms, so the landholder has been asked again. "
        {breach_text(terms, crossing.ask)}
      </p>
    }
    :declined(reason) | :closed(reason) => {
      if not reason.is_empty() { <p class="answer">"“{reason}”"</p> }
    }
  }
}
