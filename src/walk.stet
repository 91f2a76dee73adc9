// A saved walk, and each thing that can happen to it. access.stet says who may make it happen.
import time { Date }
import ../share/holdings { Holding }
import ../share/permission {
  Answer, Crossing, Situation, breaks_terms, crossing_of, follows_from, is_closed_on,
}
import ../share/plan { Plan }
import ../share/posting { Posting, posting_of }
import ../share/status { Status }
import ../share/terrain { Stretch }
import ./walk_rules

pub type Title = Text
  where not it.is_blank() and it.char_count() <= 80, "Name the walk, in up to 80 characters."

pub type Stage = asking | released | canceled

// `crossings` are in the route's order. `dropped` has the stretches that have left the route, so
// that their landholders can see that nobody is coming. `revision` goes up with every change
// but a new title.
pub data Walk {
  leader_id: Text,
  title: Title,
  plan: Plan,
  crossings: List<Crossing>,
  dropped: List<Crossing> = [],
  stage: Stage = :asking,
  revision: Int = 1,
} where @stage != :released or @crossings.all(crossing => crossing.is_permitted())

pub fn Walk.new(leader_id: Str, title: Title, plan: Plan, postings: [Posting] = []) -> Walk {
  claim result.crossings.map(crossing => crossing.ask) == plan.asks()
  claim every crossing in result.crossings { follows_from(Situation { postings }, crossing) }

  situation = Situation { postings }
  Walk { leader_id, title, plan, crossings: situation.crossings_for(plan.asks()) }
}

pub fn Walk.is_fully_permitted(self) -> Bool { @crossings.all(crossing => crossing.is_permitted()) }

pub fn Walk.has_closed_stretch(self) -> Bool { @crossings.any(it => it.answer is :closed(_)) }

pub fn Walk.answers(self) -> List<Answer> { @crossings.map(crossing => crossing.answer) }

pub fn Walk.crossing(self, stretch: Stretch) -> Crossing? { crossing_of(@crossings, stretch) }

pub fn Walk.situation(self, postings: [Posting]) -> Situation {
  Situation { crossings: @crossings, dropped: @dropped, postings }
}

// Every screen takes the word "cleared" from here.
pub fn Walk.status(self, today: Date) -> Status {
  claim (result == :cleared) == (@stage == :released and today <= @plan.date)

  // A walk never shows as cleared while any stretch lacks permission.
  claim if result == :cleared {
    every crossing in @crossings {
      crossing.answer is :approved(terms) and terms.covers(crossing.ask)
    }
  }

  if @stage is :canceled { return :canceled }
  if @plan.date < today { return :past }
  if @stage is :released { return :cleared }
  if @is_fully_permitted() { return :ready }
  if @crossings.any(it => it.answer is :declined(_) | :offered(_) | :closed(_)) {
    :blocked
  } else {
    :asking
  }
}

pub fn Walk.with_plan(self, plan: Plan, postings: [Posting] = []) -> Walk {
  require @stage != :canceled
  claim result.plan == plan
  claim if plan == @plan { result == self } else { result.stage == :asking }
  claim if plan != @plan {
    result.crossings.map(crossing => crossing.ask) == plan.asks()
  }

  claim if plan != @plan {
    every crossing in result.crossings { follows_from(@situation(postings), crossing) }
  }

  // A stretch that's off the route keeps its last request, just as it was.
  claim if plan != @plan {
    every stretch: Stretch {
      if result.crossing(stretch) is none {
        crossing_of(result.dropped, stretch) == crossing_of(@crossings + @dropped, stretch)
      }
    }
  }

  claim every stretch: Stretch { walk_rules.request_moves_on(self, result, stretch) }

  // It reopens exactly the approvals whose terms it breaks, unless it's refused for a closure.
  spec is_walkable = every leg in plan.route.legs {
    not is_closed_on(posting_of(postings, leg.stretch).closures, plan.date)
  }

  claim if plan == @plan or is_walkable {
    every stretch: Stretch {
      walk_rules.is_reopened(self, result, stretch)
        == (plan != @plan and breaks_terms(@situation(postings), plan.asks(), stretch))
    }
  }

  if plan == @plan { return self }
  situation = @situation(postings)
  crossings = situation.crossings_for(plan.asks())
  dropped = (@crossings + @dropped).filter(crossing => not plan.route.has(crossing.ask.stretch))
  Walk { ..self, plan, crossings, dropped, stage: :asking, revision: @revision + 1 }
}

// Records what a landholder has said. If that takes away a permission, the release goes with it.
pub fn Walk.with_answer(self, answered: Crossing) -> Walk {
  claim if @crossing(answered.ask.stretch) is some(earlier)
      and earlier.ask == answered.ask
      and earlier.revision < answered.revision {
    is_with_answer(self, result, answered)
  }

  crossings = @crossings.map(crossing => {
    if crossing.ask == answered.ask { answered } else { crossing }
  })

  stage: Stage = if @stage is :released and not answered.is_permitted() { :asking } else { @stage }
  Walk { ..self, crossings, stage, revision: @revision + 1 }
}

// What `State.rules` needs to know of `with_answer`.
pub spec fn is_with_answer(before: Walk, after: Walk, answered: Crossing) -> Bool {
  stretch = answered.ask.stretch
  (after.leader_id, after.title, after.plan) == (before.leader_id, before.title, before.plan)
    and after.dropped == before.dropped
    and (after.stage == before.stage
      or (after.stage == :asking and after.crossings.any(it => it.answer is not :approved(_))))
    and after.revision > before.revision
    and after.crossing(stretch) == answered
    and every other: Stretch {
      other == stretch or after.crossing(other) == before.crossing(other)
    }
    and every it in after.crossings { it == answered or before.crossings.has(it) }
    and walk_rules.is_answered_anew(before, after, stretch)
    and every other: Stretch { walk_rules.request_moves_on(before, after, other) }
    and walk_rules.asks_follow_plan(before, after)
}

// What has been asked of this land, whether or not it's still on the route.
pub fn Walk.requests_on(self, land: [Holding]) -> List<Crossing> {
  (@crossings + @dropped).filter(crossing => crossing.is_on(land))
}

pub fn Walk.has_asked_for(self, land: [Holding]) -> Bool {
  @crossings.any(it => it.is_on(land)) or @dropped.any(it => it.is_on(land))
}

pub fn Walk.has_answer_on(self, land: [Holding]) -> Bool {
  @requests_on(land).any(crossing => crossing.answer is not :waiting)
}

// Ends the answers for land that has changed hands. If the route crosses it, the release goes too.
pub fn Walk.without_answers_on(self, land: [Holding]) -> Walk {
  claim is_without_answers(self, result, land)

  is_reopened = @stage is :released and @crossings.any(crossing => crossing.is_on(land))
  Walk {
    ..self,
    crossings: @crossings.map(crossing => crossing.without_answer_on(land)),
    dropped: @dropped.map(crossing => crossing.without_answer_on(land)),
    stage: if is_reopened { :asking } else { @stage },
    revision: @revision + 1,
  }
}

// What `State.rules` needs to know of `without_answers_on`.
pub spec fn is_without_answers(before: Walk, after: Walk, land: [Holding]) -> Bool {
  (after.leader_id, after.title, after.plan) == (before.leader_id, before.title, before.plan)
    and (after.stage == before.stage or after.stage == :asking)
    and after.revision > before.revision
    and are_without_answers(before.crossings, after.crossings, land)
    and are_without_answers(before.dropped, after.dropped, land)
    and every it in before.crossings + before.dropped {
      if it.is_on(land) { walk_rules.is_asked_anew(before, after, it.ask.stretch) }
    }
    and every stretch: Stretch { walk_rules.request_moves_on(before, after, stretch) }
    and every stretch: Stretch {
      walk_rules.was_answered(after, stretch)
        == (walk_rules.was_answered(before, stretch) and not land.has(stretch.holding))
    }
    and walk_rules.asks_follow_plan(before, after)
}

spec fn are_without_answers(before: [Crossing], after: [Crossing], land: [Holding]) -> Bool {
  before.size == after.size and every i in 0..before.size {
    if before[i].is_on(land) {
      after[i].ask == before[i].ask and after[i].answer == :waiting
    } else {
      after[i] == before[i]
    }
  }
}

pub fn Walk.with_stage(self, stage: Stage) -> Walk {
  require stage != :released or @is_fully_permitted()

  Walk { ..self, stage, revision: @revision + 1 }
}
