// What a change would cost a leader, for the planner and the trailhead.
import ../../share/permission { Cost, Crossing, Situation }
import ../../share/plan { Plan }
import ../../share/posting { Posting, closed_among }
import ../../share/wording { closed_text, stretches_text }
import ../../src/walks { Details }

pub fn crossings(walk: Details) -> List<Crossing> { walk.gates.map(gate => gate.crossing) }

pub fn situation(walk: Details, postings: [Posting]) -> Situation {
  Situation { crossings: crossings(walk), dropped: walk.dropped, postings }
}

pub fn of(walk: Details, postings: [Posting], wanted: Plan) -> Cost {
  Cost(walk.plan, situation(walk, postings), walk.status is :cleared, wanted)
}

pub fn text(cost: Cost) -> Text {
  names = stretches_text(cost.lapsing)
  approvals = match cost.lapsing.size {
    0 => "No permission would lapse."
    1 => "Permission would lapse for {names}, and have to be given again."
    else => "{cost.lapsing.size} permissions would lapse, and have to be given again: {names}."
  }

  if not cost.reopens_release { return approvals }
  "{approvals} The secretary would have to release the walk again, and its gate notes are hidden until then."
}

// Says which stretches keep this plan from being saved. It's none if none is closed.
pub fn closures_text(postings: [Posting], wanted: Plan) -> Text? {
  closed = closed_among(wanted.route.stretches(), postings, wanted.date)
  if closed.is_empty() { return none }
  "{closed_text(closed, wanted.date)} Choose another day, or a detour."
}

// It's none if standing terms would approve nothing anew.
pub fn at_once_text(known: Situation, wanted: Plan) -> Text? {
  approved = wanted.asks().filter(ask => known.effect_on(ask) is :at_once)
  if approved.is_empty() { return none }
  "{stretches_text(approved.map(ask => ask.stretch))} would be approved at once, by standing terms."
}
