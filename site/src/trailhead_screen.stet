// The leader's screen at the trailhead, made for a phone in bright light and for cold hands.
import calls
import icons { Icon }
import widgets/dialog
import ../../share/clock { clock_text, duration_text, minute_of }
import ../../share/permission { room_to_be_late }
import ../../share/plan { Delay, Plan }
import ../../share/posting { Posting }
import ../../share/wording { clock_change_text, day_text, party_text }
import ../../src/planning
import ../../src/postings
import ../../src/walks { Details }
import ./costs
import ./delay_picker { DelayPicker }
import ./gate_column { GateColumn }
import ./layout { Layout }
import ./signal

view TrailheadScreen(id: Text) at "/walks/{id}/trailhead" in Layout {
  live walk = await Server.walks.details(id)
  live posted = await Server.postings.list()
  var delay: Delay = 0
  live may_delay = @walk.is_mine and not @walk.status.has_ended()
  live tried = if @may_delay { @walk.plan.delayed(@delay) else @walk.plan } else { @walk.plan }

  task live { await Server.follow_changes() }

  // A delay is counted from the saved start, so it's dropped when that changes.
  task drop_delay {
    restart on @walk.plan.start

    @delay = 0
  }

  <title>"{@walk.title} at the trailhead"</title>
  <div class="trailhead dark">
    <main>
      <a class="back" href="/walks/{id}"><Icon name={icons.arrow_left}/>"The walk"</a>
      <hgroup>
        <h1>{@walk.title}</h1>
        <p>"{day_text(@walk.plan.date)} · {party_text(@walk.plan.party)}"</p>
      </hgroup>
      <Clearance walk={@walk}/>
      if @may_delay { <DelayPicker plan={@walk.plan} delay={edit @delay}/> }
      // This is below the buttons, so that they don't move under a finger.
      if @tried != @walk.plan { <Trial walk={@walk} posted={@posted} tried={@tried}/> }
      <GateColumn walk={@walk} situation={costs.situation(@walk, @posted)} tried={@tried}/>
      <Commitment walk={@walk} posted={@posted} tried={@tried} delay={@delay} on.drop={@delay = 0}/>
    </main>
  </div>
}

view Clearance(walk: Details) {
  start = clock_text(minute_of(walk.plan.start))

  if walk.status is :cleared and signal.is_lost {
    <div class="sign unsure" role="status">
      <strong>"Can't check now"</strong>
      "It was cleared for {start}, but that may have changed. Find a signal before you set off."
    </div>
  } else if walk.missed_start is some(last) {
    <div class="sign late" role="status">
      <strong>"Too late to set off"</strong>
      "The last start that the permissions allowed was {clock_text(last)}."
    </div>
  } else if walk.status is :cleared {
    <div class="sign go" role="status">
      <strong>"Cleared for {start}"</strong>
      match room_to_be_late(costs.crossings(walk)) {
        some(minutes)
          if minutes
            > 0 => "Every permission holds for a start up to {duration_text(minutes)} late."
        else => "Set off on time. A minute later, and a permission would lapse."
      }
    </div>
  } else {
    <div class="sign stop" role="status">
      <strong>"Not cleared"</strong>
      "{walk.status.title}. Don't set off."
    </div>
  }
}

// It's none if this start could be saved.
fn why_refused(posted: [Posting], tried: Plan) -> Text? {
  if tried.meets_clock_change() { return clock_change_text }
  costs.closures_text(posted, tried)
}

view Trial(walk: Details, posted: [Posting], tried: Plan) {
  <div class="sign trial" role="status">
    <strong>"If you start at {clock_text(minute_of(tried.start))}"</strong>
    if why_refused(posted, tried) is some(text) {
      {text}
    } else {
      {costs.text(costs.of(walk, posted, tried))}
      if costs.at_once_text(costs.situation(walk, posted), tried) is some(text) { " {text}" }
    }
  </div>
}

view Commitment(walk: Details, posted: [Posting], tried: Plan, delay: Delay, on.drop) {
  live decision = calls.deciding_on(walk.plan)
  live start = clock_text(minute_of(tried.start))

  // The cost is worked out before the question, so that what's sent is what the leader agreed to.
  fn commit() {
    cost = costs.of(walk, posted, tried)
    if await dialog.confirm(
      "Start at {@start}?",
      detail: costs.text(cost),
      accept: "Change the start",
    ) {
      await Server.planning.start_late(walk.version.id, @decision.seen, delay, cost)
    }
  }

  if tried == walk.plan { return }
  <div class="commitment">
    <button on.click={on.drop()}>"Keep {clock_text(minute_of(walk.plan.start))}"</button>
    if why_refused(posted, tried) is none {
      <button class="commit" on.click={await commit()}>"Commit to {@start}"</button>
    }
  </div>
}
