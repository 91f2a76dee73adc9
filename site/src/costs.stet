// What a change would cost a leader, for the planner and the trailhead.
import ../../share/permission { Cost, Crossing, Situation }
import ../../share/plan { Plan }
import ../../share/wording { stretches_text }
import ../../src/walks { Details }

pub fn crossings(walk: Details) -> List<Crossing> { walk.gates.map(gate => gate.crossing) }

pub fn situation(walk: Details) -> Situation {
  Situation { crossings: crossings(walk), dropped: walk.dropped }
}

pub fn of(walk: Details, wanted: Plan) -> Cost {
  Cost(walk.plan, situation(walk), walk.status is :cleared, wanted)
}

pub fn text(cost: Cost) -> Text {
  names = stretches_text(cost.lapsing)
  approvals = match cost.lapsing.size {
    0 => "No permission would lapse."
    1 => "Permission would lapse for {names}, and have to be given again."
    else => "{cost.lapsing.size} permissions would lapse, and have to be given again: {names}."
  }

  if not cost.reopens_release { return approvals }
  "{approvals} The secretary would have to release the walk again, and its gate notes are hidden until then."
}
