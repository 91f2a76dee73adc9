// One walk, for its leader and the secretary.
import icons { Icon }
import ../../share/wording { answer_label, day_text, party_text }
import ../../src/walks { Details }
import ./fell_map { FellMap, RouteLine }
import ./itinerary { Itinerary }
import ./layout { Shell }
import ./signal
import ./walk_decisions { CancelButton, ReleaseButtons }
import ./walk_parts { PlanFigures }

view WalkScreen(id: Text) at "/walks/{id}" in Shell {
  live walk = await Server.walks.details(id)
  live locked_out = await Server.walks.locked_out(id)

  <title>{@walk.title}</title>
  <header>
    <hgroup>
      <h1>{@walk.title}</h1>
      <p>"{day_text(@walk.plan.date)} · {party_text(@walk.plan.party)} · led by {@walk.leader}"</p>
    </hgroup>
    if @walk.is_mine and not @walk.status.has_ended() {
      <div class="row">
        <a class="button" class.primary={@walk.status is :blocked} href="/walks/{id}/change">
          "Change the plan"
        </a>
        <a class="button" class.primary={@walk.status is :cleared} href="/walks/{id}/trailhead">
          <Icon name={icons.signpost}/>
          "At the trailhead"
        </a>
      </div>
    }
  </header>
  <Verdict walk={@walk}/>
  <div class="beside-map">
    <Itinerary walk={@walk} locked_out={@locked_out}/>
    <aside>
      <FellMap label="The route">
        for i, gate in @walk.gates key gate.crossing.ask.stretch {
          tone = answer_label(gate.crossing.answer).1
          <RouteLine stretch={gate.crossing.ask.stretch} mark="{i + 1}" tone={tone}/>
        }
      </FellMap>
      <PlanFigures plan={@walk.plan}/>
    </aside>
  </div>
  if not @walk.status.has_ended() { <footer><CancelButton walk={@walk}/></footer> }
}

view Verdict(walk: Details) {
  (title, tone) = signal.wording(walk.status, signal.is_lost)

  <div class="verdict tone-{tone}">
    <div role="status"><h2>{title}</h2><p>{explanation(walk)}</p></div>
    <ReleaseButtons walk={walk}/>
  </div>
}

fn explanation(walk: Details) -> Text {
  permitted = walk.gates.count(gate => gate.crossing.is_permitted())
  so_far = "Permission for {permitted} of {walk.gates.size} stretches."
  match walk.status {
    :asking => "{so_far} The secretary can release the walk once it has them all."
    :blocked if walk.gates.any(gate => gate.crossing.answer is :closed(_)) =>
      "{so_far} A stretch is closed that day, so it needs another day or a detour."
    :blocked =>
      "{so_far} A landholder can't agree to the plan, so it needs other times or a detour."
    :ready => "Every landholder has agreed. It's with the walks secretary now."
    :cleared => "Every landholder has agreed, and the walks secretary has released it."
    :canceled => "The landholders can see that nobody is coming."
    :past => "Its permissions have ended, and it can't be changed."
  }
}
