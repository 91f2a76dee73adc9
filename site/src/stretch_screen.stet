// One stretch, where its landholder sets standing terms and closes it.
import calls
import widgets/dialog
import widgets/toasts
import ../../share/posting { Closure, posting_of }
import ../../share/terrain { Stretch }
import ../../share/wording { days_text, standing_text }
import ../../src/closures { Closing }
import ../../src/postings
import ../../src/standing { OwnTerms }
import ./fell_map { FellMap, RouteLine }
import ./layout { Field, Shell }
import ./terms_fields { StandingFields }

view StretchScreen(stretch: Stretch) at "/land/{stretch}" in Shell {
  live own = await Server.standing.own(stretch)
  live posted = await Server.postings.list()

  <title>{stretch.title}</title>
  <hgroup>
    <h1>{stretch.title}</h1>
    <p>"Between {stretch.a.title} and {stretch.b.title}, over {stretch.holding.title}"</p>
  </hgroup>
  <div class="beside-map">
    <div class="stack">
      <h2>"Standing terms"</h2>
      <TermsForm own={@own}/>
      <h2>"Closures"</h2>
      <ClosureList stretch={stretch} listed={posting_of(@posted, stretch).closures}/>
      <ClosureForm stretch={stretch}/>
    </div>
    <aside>
      <FellMap label="Your stretch"><RouteLine stretch={stretch} mark="" tone="neutral"/></FellMap>
    </aside>
  </div>
}

view TermsForm(own: OwnTerms) {
  live decision = calls.deciding_on(own)

  if own.terms is some(terms) {
    <p class="verdict tone-success">
      "Groups are approved at once for {standing_text(terms)}, unless you've answered them by hand."
      " If you decline a leader, you're asked about all their walks on that day."
    </p>
  } else {
    <p class="verdict tone-neutral">"There are none, so you're asked about every walk."</p>
  }
  <form
    key={own.terms is none}
    on.submit={
      await Server.standing.save(@decision.seen, form)
      toasts.show("The standing terms have been saved.", kind: :success)
    }
  >
    <StandingFields terms={own.terms} gate_note={own.gate_note}/>
    <div class="row">
      <button class="primary">"Save the terms"</button>
      if own.terms is not none {
        <button type="button" on.click={await Server.standing.remove(@decision.seen)}>
          "Remove the terms"
        </button>
      }
    </div>
    <p class="muted">
      "Every member can see the hours and the party. Approvals that have been given stay as they "
      "are, but take a new gate note."
    </p>
  </form>
}

view ClosureList(stretch: Stretch, listed: [Closure]) {
  if listed.is_empty() {
    <p class="muted">"It isn't closed on any day ahead."</p>
    return
  }

  <ul class="tiles" aria-label="Closures">
    for closure in listed.sorted_by(it => it.first) {
      <li>
        <div><h3>{days_text(closure)}</h3><p class="muted">{closure.reason}</p></div>
        <button
          aria-label="Lift the closure for {days_text(closure)}"
          on.click={await Server.closures.lift(stretch, closure.id)}
        >
          "Lift"
        </button>
      </li>
    }
  </ul>
}

view ClosureForm(stretch: Stretch) {
  <form on.submit={if await close(stretch, form) { form.reset() }}>
    <div class="columns" style.--column-width="9rem">
      <Field label="First day" name="first" type="date" required/>
      <Field label="Last day" name="last" type="date" required/>
    </div>
    <label>
      "Reason"
      <textarea name="reason" rows="2"></textarea>
      <small>"Such as lambing. Every member can see this."</small>
    </label>
    <button class="danger">"Close the stretch"</button>
  </form>
}

// Returns false if the landholder backs out.
fn close(stretch: Stretch, closing: Closing) -> Bool {
  count = await Server.closures.walks_at_stake(stretch, closing)
  is_sure = count == 0
    or await dialog.confirm(
      "This would stop {count.with_noun("walk", "walks")}",
      detail: "Your answers and gate notes for {stretch.title} on those days would end, and each leader would be told. Lifting the closure doesn't bring an answer back.",
      accept: "Close it",
      decline: "Leave it open",
      is_destructive: true,
    )

  if is_sure { await Server.closures.add(stretch, closing, count) }
  is_sure
}
