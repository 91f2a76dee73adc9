// A landholder's requests, and the stretches that they hold.
import locale
import ../../share/clock { span_text }
import ../../share/posting { Posting }
import ../../share/wording { day_text, party_text }
import ../../src/account
import ../../src/postings
import ../../src/requests { Listed }
import ./layout { Shell }
import ./posting_parts { PostingLines }
import ./walk_parts { AnswerBadge, DayLeaf }

view LandScreen() at "/land" in Shell {
  live me = await Server.account.me()
  live inbox = await Server.requests.inbox()
  live posted = await Server.postings.list()
  live current = @inbox.filter(it => it.outlook.is_active())
  live waiting = @current.filter(it => it.request.crossing.awaits_answer())
  live answered = @current.filter(it => not it.request.crossing.awaits_answer())
  live inactive = @inbox.filter(it => not it.outlook.is_active()).reversed()

  <title>"My land"</title>
  <hgroup>
    <h1>"Requests to cross your land"</h1>
    <p>
      if @me.holdings.is_empty() {
        "You don't answer for any holding. The walks secretary can name you for one."
      } else {
        "You answer for {locale.list(@me.holdings.map(holding => Text(holding.title)))}."
      }
    </p>
  </hgroup>
  if @waiting.is_empty() {
    <p class="empty">"Nothing is waiting for your answer."</p>
  }
  <RequestList heading="Waiting for you" listed={@waiting}/>
  <StretchList held={@posted.filter(it => @me.holdings.has(it.stretch.holding))}/>
  <RequestList heading="Answered" listed={@answered}/>
  <RequestList heading="Past, or no longer coming" listed={@inactive}/>
}

view StretchList(held: [Posting]) {
  if held.is_empty() { return }
  <h2>"Standing terms and closures"</h2>
  <ul class="list" aria-label="Your stretches">
    for posting in held {
      <li>
        <div><strong>{posting.stretch.title}</strong><PostingLines posting={posting}/></div>
        <a
          class="button"
          href="/land/{posting.stretch.name}"
          aria-label="Change the terms or closures of {posting.stretch.title}"
        >
          "Change"
        </a>
      </li>
    }
  </ul>
}

view RequestList(heading: Str, listed: [Listed]) {
  if listed.is_empty() { return }
  <h2>{heading}</h2>
  <ul class="tiles" aria-label={heading}>
    for one in listed key (one.request.walk_id, one.request.crossing.ask.stretch) {
      <RequestTile listed={one}/>
    }
  </ul>
}

view RequestTile(listed: Listed) {
  crossing = listed.request.crossing
  ask = crossing.ask

  <li>
    <DayLeaf date={ask.date}/>
    <div>
      <h3>
        <a href="/land/{listed.request.walk_id}/{ask.stretch.name}">
          "{ask.stretch.title}, {span_text(ask.enters, ask.leaves)}"
        </a>
      </h3>
      <p class="muted">"{day_text(ask.date)} · {party_text(ask.party)}, led by {listed.leader}"</p>
    </div>
    if crossing.is_permitted() or not listed.outlook.is_active() {
      <span class="outlook muted">{listed.outlook.title}</span>
    }
    if listed.outlook.is_active() { <AnswerBadge crossing={crossing}/> }
  </li>
}
