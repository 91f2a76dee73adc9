// The fields in which a landholder sets their terms, with a picture of how those fit the request.
import time { TimeOfDay }
import ../../share/clock { clock_text, minute_of, minutes_in_day, time_at }
import ../../share/permission { Crossing, Terms }
import ../../share/posting { StandingTerms }
import ../../share/wording { breach_text }
import ./layout { Field }
import ./walk_parts { HoursBar }

pub view TermsFields(crossing: Crossing, gate_note: Str) {
  var from: TimeOfDay? = time_at(first_terms(crossing).from)
  var until: TimeOfDay? = time_at(first_terms(crossing).until)
  var max_party: Int? = first_terms(crossing).max_party

  fn widen(terms: Terms) {
    @from = time_at(min(terms.from, crossing.ask.enters))
    @until = time_at(max(terms.until, crossing.ask.leaves))
    @max_party = max(terms.max_party, crossing.ask.party)
  }

  <div class="terms">
    <div><label>"From" <input type="time" name="from" value={edit @from} required/></label></div>
    <div><label>"Until" <input type="time" name="until" value={edit @until} required/></label></div>
    <div>
      <label>
        "Largest party"
        <input type="number" name="max_party" value={edit @max_party} required/>
      </label>
    </div>
  </div>
  if (@from, @until, @max_party) is (some(opens), some(closes), some(limit)) and opens < closes {
    terms = Terms {
      date: crossing.ask.date,
      from: minute_of(opens),
      until: minute_of(closes),
      max_party: limit,
    }
    <HoursBar ask={crossing.ask} terms={terms}/>
    if terms.covers(crossing.ask) {
      <p class="fit muted">
        "That fits. You're only asked again if a change goes outside these terms."
      </p>
    } else {
      <p class="fit alert warning">
        "{breach_text(terms, crossing.ask)} So this goes to the leader as an offer, "
        "and only counts if they change the plan to fit."
      </p>
      <button type="button" on.click={widen(terms)}>"Widen my terms to fit"</button>
    }
  }
  <NoteField gate_note={gate_note}/>
}

// The same fields for standing terms, which have no request to fit.
pub view StandingFields(terms: StandingTerms?, gate_note: Str) {
  <div class="terms">
    <Field
      label="From"
      type="time"
      name="from"
      value={terms.map(it => clock_text(it.from)) else ""}
      required
    />
    <Field
      label="Until"
      type="time"
      name="until"
      value={terms.map(it => clock_text(it.until)) else ""}
      required
    />
    <Field
      label="Largest party"
      type="number"
      name="max_party"
      value={terms.map(it => "{it.max_party}") else ""}
      required
    />
  </div>
  <NoteField gate_note={gate_note}/>
}

view NoteField(gate_note: Str) {
  <label>
    "Gate note"
    <textarea name="gate_note" rows="3" value={gate_note} data-never-store=""></textarea>
    <small>
      "Such as a padlock's code. Only the leader sees it, once the walk has been released."
    </small>
  </label>
}

// The form starts from the terms that the landholder last gave, so that it never widens them
// unasked. For a new request, it suggests some room before the group's time, and more after it.
fn first_terms(crossing: Crossing) -> Terms {
  if crossing.answer is :approved(terms) | :offered(terms) | :lapsed(terms) { return terms }
  ask = crossing.ask
  Terms {
    date: ask.date,
    from: max(0, ask.enters / 30 * 30 - 30),
    until: min(minutes_in_day - 1, ask.leaves.ceil_div(30) * 30 + 60),
    max_party: ask.party,
  }
}
