// One request, where a landholder answers it.
import calls
import router
import widgets/tabs
import widgets/toasts
import ../../share/clock { span_text }
import ../../share/terrain { Stretch }
import ../../share/wording { answer_label, breach_text, day_text, party_text, terms_text }
import ../../src/requests { Listed }
import ./fell_map { FellMap, RouteLine }
import ./layout { Shell }
import ./terms_fields { TermsFields }

view RequestScreen(id: Text, stretch: Stretch) at "/land/{id}/{stretch}" in Shell {
  live listed = await Server.requests.one(id, stretch)
  live ask = @listed.request.crossing.ask

  <title>{stretch.title}</title>
  <hgroup>
    <h1>"May {party_text(@ask.party)} cross {stretch.title}?"</h1>
    <p>"{day_text(@ask.date)}, {span_text(@ask.enters, @ask.leaves)} · led by {@listed.leader}"</p>
  </hgroup>
  <div class="beside-map">
    <div class="stack">
      <SoFar listed={@listed}/>
      if @listed.outlook.is_active() {
        if @listed.request.crossing.answer is not :closed(_) { <AnswerForms listed={@listed}/> }
        <a href="/land/{stretch.name}">"Standing terms and closures for {stretch.title}"</a>
      }
    </div>
    <aside>
      <FellMap label="Your stretch"><RouteLine stretch={stretch} mark="" tone="neutral"/></FellMap>
      <p class="muted">
        "From {@ask.from.title} to {@ask.to().title}, over {stretch.holding.title}."
      </p>
    </aside>
  </div>
}

// What has happened to the request, unless it's new.
view SoFar(listed: Listed) {
  crossing = listed.request.crossing

  if not listed.outlook.is_active() {
    <p class="verdict tone-neutral">"{listed.outlook.title}. It needs no answer."</p>
    return
  }

  said = match crossing.answer {
    :waiting => return
    :approved(terms) if crossing.is_by_standing_terms() =>
      "By standing terms, you've permitted {terms_text(terms)}. {listed.outlook.title}."
    :approved(terms) => "You've permitted {terms_text(terms)}. {listed.outlook.title}."
    :offered(terms) => "You've offered {terms_text(terms)}, which doesn't fit the plan."
    :lapsed(terms) => "You had permitted {terms_text(terms)}, and then the plan changed. {breach_text(terms, crossing.ask)}"
    :declined(reason) => if reason.is_empty() {
      "You've declined."
    } else {
      "You've declined: “{reason}”"
    }
    :closed(reason) => if reason.is_empty() {
      "Closed on that day, so it can't be answered."
    } else {
      "Closed on that day, so it can't be answered: “{reason}”"
    }
  }

  <p class="verdict tone-{answer_label(crossing.answer).1}">{said}</p>
}

table Choice | title: Str {
  yes        | "Yes, on my terms"
  no         | "No, not this time"
}

view AnswerForms(listed: Listed) {
  live decision = calls.deciding_on(listed.request)
  var choice = Choice.yes

  fn finish() {
    toasts.show("{listed.leader} can see your answer.", kind: :success)
    router.push("/land")
  }

  <tabs.Tabs
    id="answer"
    aria-label="Your answer"
    items={Choice.all}
    selected={@choice}
    on.select={@choice = value}
  >
    view label(tab) { {tab.title} }
  </tabs.Tabs>
  <tabs.Panel id="answer">
    <form
      hidden={@choice is :no}
      on.submit={
        await Server.requests.approve(@decision.seen, form)
        finish()
      }
    >
      <TermsFields crossing={listed.request.crossing} gate_note={listed.gate_note}/>
      <button class="primary">"Approve on these terms"</button>
    </form>
    <form
      hidden={@choice is :yes}
      on.submit={
        await Server.requests.decline(@decision.seen, form)
        finish()
      }
    >
      <label>
        "Reason, if you'd like to give one"
        <textarea name="reason" rows="3"></textarea>
        <small>"The leader and the walks secretary see this at once."</small>
      </label>
      <button class="danger">"Decline"</button>
    </form>
  </tabs.Panel>
}
