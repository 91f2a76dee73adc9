// A cleared walk's gates in plain text, for a leader who has no signal at the trailhead.
import time { Date }
import ../share/clock { clock_text, duration_text, minute_of, span_text }
import ../share/permission { is_overstayed, room_to_be_late }
import ../share/plan { Ask }
import ../share/terrain { Stretch }
import ../share/wording { party_text }
import ./access
import ./state { State }
import ./walk { Walk }

// Returns none unless the walk is cleared, and this is its leader.
pub fn text_for(db: State, recipient: Str, id: Str, today: Date) -> Text? {
  claim (result is not none) == is_due(db, recipient, id, today)

  saved = try access.cleared_walk_led_by(db, recipient, id, today)
  noted = saved.plan.route.stretches().filter(it => access.has_gate_note(db, id, it))
  lines_of(saved, noted).join("\n")
}

pub spec fn is_due(db: State, recipient: Str, id: Str, today: Date) -> Bool {
  db.walks.row(id) is some(led)
    and led.leader_id == recipient
    and led.stage == :released
    and today <= led.plan.date
}

const note_pointer = "Has a gate note. Read it on the trailhead screen while you have a signal."

const warning =
  "This may have changed since it was sent. Check the trailhead screen when you have a signal."

// No mail may have a gate note in it, so this is only told which stretches have one.
fn lines_of(saved: Walk, noted: [Stretch]) -> List<Text> {
  claim every crossing in saved.crossings {
    crossing.answer is :approved(terms)
      and terms.covers(crossing.ask)
      and result.has(gate_line(crossing.ask, terms.until))
  }

  plan = saved.plan
  start = minute_of(plan.start)
  setting_off = "{clock_text(start)} {plan.route.trailhead.title}, {party_text(plan.party)}."
  var lines: List<Text> = ["{setting_off} Set off by {clock_text(last_start(saved))}."]
  for i, crossing in saved.crossings {
    invariant every it in saved.crossings[..i] {
      it.answer is :approved(terms) and lines.has(gate_line(it.ask, terms.until))
    }

    :approved(terms) = crossing.answer else panic("a cleared walk has every approval")
    lines.push(gate_line(crossing.ask, terms.until))
    if crossing.is_by_standing_terms() { lines.push("By standing terms") }
    if noted.has(crossing.ask.stretch) { lines.push(note_pointer) }
    rest = plan.route.legs[i].rest
    if rest > 0 and i + 1 < saved.crossings.size { lines.push("Then rest {duration_text(rest)}") }
  }

  lines.push("{clock_text(plan.finish())} {plan.route.end().title}.")
  lines.push(warning)
  lines
}

fn last_start(saved: Walk) -> Int {
  claim not overstays(saved, result) and overstays(saved, result + 1)

  room = room_to_be_late(saved.crossings) else panic("a cleared walk has approvals")
  minute_of(saved.plan.start) + room
}

// Whether a group that set off at this minute would overstay on some stretch.
spec fn overstays(saved: Walk, start: Int) -> Bool {
  any it in saved.crossings { is_overstayed(it, start - minute_of(saved.plan.start)) }
}

fn gate_line(ask: Ask, until: Int) -> Text {
  way = "{ask.stretch.title} ({ask.stretch.holding.title}), to {ask.to().title}"
  "{span_text(ask.enters, ask.leaves)} {way}. Be off by {clock_text(until)}."
}
