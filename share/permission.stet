// What a landholder answers, and what a change of plan does to that answer. The server decides by
// these functions, and the page calls the same ones to show a leader what a change would cost.
import time { Date }
import ./clock { change_begins, clocks_change_on }
import ./holdings { Holding }
import ./plan { Ask, Plan }
import ./posting { Closure, Posting, StandingTerms, closure_on, posting_of }
import ./terrain { Stretch }

// `from` and `until` are minutes since midnight. The gate note isn't here, since it's a secret.
pub data Terms { date: Date, from: Int, until: Int, max_party: Int }

pub type Breach = other_day | too_early | too_late | too_many

pub fn Terms.covers(self, ask: Ask) -> Bool {
  ask.date == @date and @from <= ask.enters and ask.leaves <= @until and ask.party <= @max_party
}

// How much later the group could leave. A walk that's out before the clocks change has to be over
// by then, whatever its hours.
pub fn Terms.time_to_spare(self, ask: Ask) -> Int {
  is_before_change = clocks_change_on(ask.date) and ask.leaves < change_begins
  (if is_before_change { min(@until, change_begins - 1) } else { @until }) - ask.leaves
}

// The ways in which an ask is outside these terms, for explaining it to people.
pub fn Terms.breaches(self, ask: Ask) -> List<Breach> {
  claim result.is_empty() == @covers(ask)

  var found = List<Breach>()
  if ask.date != @date { found.push(:other_day) }
  if ask.enters < @from { found.push(:too_early) }
  if ask.leaves > @until { found.push(:too_late) }
  if ask.party > @max_party { found.push(:too_many) }
  found
}

pub type Answer =
  | waiting
  | approved(Terms)
  | offered(Terms)  // The landholder would agree to these terms, but the ask doesn't fit them.
  | lapsed(Terms)   // A change broke these terms, and the landholder has been asked again.
  | declined(reason: Text)
  | closed(reason: Text)  // A closure covers its day.

// One stretch of a walk. `revision` goes up whenever the ask, the answer or the landholder changes,
// and only then, so it tells a landholder nothing about the rest of the walk.
// `by_hand` is none until it's first changed, and in what older releases saved. See `is_by_hand`.
pub data Crossing { ask: Ask, answer: Answer = :waiting, revision: Int = 1, by_hand: Bool? = none }
  where @answer is not :approved(terms) or terms.covers(@ask)

pub fn Crossing.is_permitted(self) -> Bool { @answer is :approved(_) }

// Whether its landholder has answered it by hand, even if that answer has since lapsed or ended.
// Older releases didn't record this. An answer and its ending took a revision each, so a request of
// theirs that has changed twice may have had one.
pub fn Crossing.is_by_hand(self) -> Bool {
  if @answer is :offered(_) | :declined(_) { return true }
  @by_hand else (@answer is not :waiting or @revision > 2)
}

pub fn Crossing.is_by_standing_terms(self) -> Bool { @is_permitted() and not @is_by_hand() }

// What a crossing becomes when its landholder gives this answer.
pub fn Crossing.answered(self, answer: Answer) -> Crossing {
  Crossing { ask: @ask, answer, revision: @revision + 1, by_hand: true }
}

// Whether it's the landholder's turn.
pub fn Crossing.awaits_answer(self) -> Bool { @answer is :waiting | :lapsed(_) }

pub fn Crossing.is_on(self, land: [Holding]) -> Bool { land.has(@ask.stretch.holding) }

// What a crossing becomes when this land changes hands.
pub fn Crossing.without_answer_on(self, land: [Holding]) -> Crossing {
  if @is_on(land) {
    Crossing { ask: @ask, revision: @revision + 1, by_hand: false }
  } else {
    self
  }
}

// The answer that these terms amount to.
pub fn Terms.answer_to(self, ask: Ask) -> Answer {
  if @covers(ask) { :approved(self) } else { :offered(self) }
}

// What a crossing becomes when the plan now asks this of its stretch.
pub fn Crossing.with_ask(self, ask: Ask) -> Crossing {
  claim result.ask == ask and result.is_by_hand() == @is_by_hand()

  // An approval stands just if its terms are kept.
  claim if @answer is :approved(terms) {
    result.answer == if terms.covers(ask) { Answer.approved(terms) } else { Answer.lapsed(terms) }
  }

  // No change of plan can put a group on land on a day, at an hour or in a number that its holder
  // didn't agree to.
  claim if result.answer is :approved(terms) {
    (@answer == Answer.approved(terms) or @answer == Answer.offered(terms))
      and ask.date == terms.date
      and terms.from <= ask.enters
      and ask.leaves <= terms.until
      and ask.party <= terms.max_party
  }

  // An answer to the earlier ask can always be told from an answer to this one.
  claim if ask == @ask { result == self } else { result.revision > @revision }

  if ask == @ask { return self }
  answer: Answer = match @answer {
    :approved(terms) => if terms.covers(ask) { :approved(terms) } else { :lapsed(terms) }
    :offered(terms) if terms.date == ask.date => terms.answer_to(ask)
    :lapsed(terms) => :lapsed(terms)
    :waiting | :offered(_) | :declined(_) | :closed(_) => :waiting
  }

  Crossing { ask, answer, revision: @revision + 1, by_hand: @is_by_hand() }
}

pub fn terms_on(date: Date, standing: StandingTerms) -> Terms {
  Terms { date, from: standing.from, until: standing.until, max_party: standing.max_party }
}

// What a crossing becomes, given what's posted on its stretch.
pub fn Crossing.under(self, posting: Posting) -> Crossing {
  claim result.ask == @ask and result.is_by_hand() == @is_by_hand()
  claim if result.answer == @answer { result == self } else { result.revision > @revision }
  claim comes_to(posting, @ask, @is_by_hand(), @answer, result.answer)

  // Nothing that's posted lets a group in on a closed day, outside the standing hours or party, or
  // after its landholder has had their say, on this walk or by declining its leader for that day.
  claim if result.is_permitted() {
    not is_closed_on(posting.closures, @ask.date)
      and (result == self or (not @is_by_hand() and admits(posting, @ask)))
  }

  answer = @answer_under(posting)
  if answer == @answer { return self }
  Crossing { ask: @ask, answer, revision: @revision + 1, by_hand: @is_by_hand() }
}

fn Crossing.answer_under(self, posting: Posting) -> Answer {
  if closure_on(posting.closures, @ask.date) is some(closure) { return :closed(closure.reason) }
  otherwise: Answer = if @answer is :closed(_) { :waiting } else { @answer }
  if otherwise is not :waiting | :lapsed(_) or @is_by_hand() { return otherwise }
  if posting.declined_days.has(@ask.date) { return otherwise }
  terms = terms_on(@ask.date, posting.terms else return otherwise)
  if terms.covers(@ask) { :approved(terms) } else { otherwise }
}

// Whether what's posted turns the first answer into the second. When a closure ends, no earlier
// answer returns.
pub spec fn comes_to(
  posting: Posting,
  ask: Ask,
  is_by_hand: Bool,
  was: Answer,
  now: Answer,
) -> Bool {
  if is_closed_on(posting.closures, ask.date) { return now is :closed(_) }
  if was is :waiting | :lapsed(_) | :closed(_) and not is_by_hand and admits(posting, ask) {
    return now is :approved(terms)
      and posting.terms is some(set)
      and (terms.from, terms.until, terms.max_party) == (set.from, set.until, set.max_party)
  }

  now == if was is :closed(_) { Answer.waiting } else { was }
}

pub spec fn is_closed_on(closures: [Closure], date: Date) -> Bool {
  any it in closures { it.first <= date and date <= it.last }
}

// Whether there are standing terms, this ask is within them, and its day wasn't declined.
pub spec fn admits(posting: Posting, ask: Ask) -> Bool {
  posting.terms is some(set)
    and set.from <= ask.enters
    and ask.leaves <= set.until
    and ask.party <= set.max_party
    and not posting.declined_days.has(ask.date)
}

pub fn crossing_of(crossings: [Crossing], stretch: Stretch) -> Crossing? {
  crossings.first_where(crossing => crossing.ask.stretch == stretch)
}

// All that decides what a plan's asks come to: a walk's requests on its route, those that have left
// it, and what's posted on the stretches. A new walk has only the last.
pub data Situation {
  crossings: List<Crossing> = [],
  dropped: List<Crossing> = [],
  postings: List<Posting> = [],
}

pub fn Situation.crossing_for(self, ask: Ask) -> Crossing {
  claim result.ask == ask and follows_from(self, result)

  posting = posting_of(@postings, ask.stretch)
  current = crossing_of(@crossings, ask.stretch) else return @asked_afresh(ask).under(posting)
  if current.ask == ask { current } else { current.with_ask(ask).under(posting) }
}

pub fn Situation.crossings_for(self, asks: [Ask]) -> List<Crossing> {
  claim result.map(crossing => crossing.ask) == asks
  claim result.size == asks.size and every i in 0..asks.size { result[i].ask == asks[i] }
  claim every crossing in result { follows_from(self, crossing) }

  asks.map(ask => @crossing_for(ask))
}

// A stretch that stays on the route is treated as `with_ask` says, and a new one has no answer.
// What's posted on it then applies, unless the same is asked as before.
pub spec fn follows_from(known: Situation, crossing: Crossing) -> Bool {
  opaque

  (ask, is_by_hand) = (crossing.ask, crossing.is_by_hand())
  posting = posting_of(known.postings, ask.stretch)
  if crossing_of(known.crossings, ask.stretch) is some(current) {
    if current.ask == ask { return crossing == current }
    return crossing.revision > current.revision
      and is_by_hand == current.is_by_hand()
      and comes_to(posting, ask, is_by_hand, current.with_ask(ask).answer, crossing.answer)
  }

  last = crossing_of(known.dropped, ask.stretch)
  crossing.revision > (last?.revision else 0)
    and is_by_hand == (last?.is_by_hand() == true)
    and comes_to(posting, ask, is_by_hand, :waiting, crossing.answer)
}

// A stretch that returns to the route goes on from its last revision. Otherwise an answer to its
// first request could pass for an answer to this one.
fn Situation.asked_afresh(self, ask: Ask) -> Crossing {
  last = crossing_of(@dropped, ask.stretch) else return Crossing { ask }
  Crossing { ask, revision: last.revision + 1, by_hand: last.is_by_hand() }
}

// What a change of plan does to one stretch of the new route.
pub type Effect =
  | stands      // Its approval still holds.
  | lapses      // Its approval is reopened.
  | gained      // The plan now fits its landholder's offer.
  | closed      // It's closed on that day, so the plan can't be saved.
  | at_once     // Standing terms approve it.
  | asked       // Its landholder has yet to answer.
  | unresolved  // It's still declined, or still doesn't fit an offer.

pub fn Situation.effect_on(self, ask: Ask) -> Effect {
  (before, after) = (crossing_of(@crossings, ask.stretch) else Crossing { ask }, @crossing_for(ask))
  if after.answer is :closed(_) { return :closed }
  if after.is_by_standing_terms() and after.answer != before.answer { return :at_once }
  match (before.is_permitted(), after.is_permitted()) {
    (true, true) => :stands
    (true, false) => :lapses
    (false, true) => :gained
    (false, false) => if after.awaits_answer() { :asked } else { :unresolved }
  }
}

// The stretches whose approvals would be reopened by a plan with these asks.
pub fn Situation.lapsing(self, asks: [Ask]) -> List<Stretch> {
  claim every stretch: Stretch { result.has(stretch) == breaks_terms(self, asks, stretch) }

  asks.filter(ask => @effect_on(ask) is :lapses).map(ask => ask.stretch)
}

// Whether the stretch has an approval, these asks are outside its terms, and standing terms don't
// approve it again. A plan that has it on a closed day is refused, and so reopens nothing.
pub spec fn breaks_terms(known: Situation, asks: [Ask], stretch: Stretch) -> Bool {
  posting = posting_of(known.postings, stretch)
  crossing_of(known.crossings, stretch) is some(current)
    and current.answer is :approved(terms)
    and any ask in asks {
      ask.stretch == stretch
        and not terms.covers(ask)
        and (current.is_by_hand() or not admits(posting, ask))
        and not is_closed_on(posting.closures, ask.date)
    }
}

// The longest delay to the start that every approval survives. It's none if there are no approvals.
pub fn room_to_be_late(crossings: [Crossing]) -> Int? {
  claim (result is none) == every crossing in crossings { crossing.answer is not :approved(_) }

  // With that delay the group overstays nowhere, and with a minute more it would.
  claim if result is some(delay) {
    every crossing in crossings { not is_overstayed(crossing, delay) }
  }

  claim if result is some(delay) {
    any crossing in crossings { is_overstayed(crossing, delay + 1) }
  }

  spare = crossings.filter_map(crossing => {
    if crossing.answer is :approved(terms) { some(terms.time_to_spare(crossing.ask)) } else { none }
  })

  spare.min()
}

// Whether a group that's this late would still be on the stretch when its hours ended, or when the
// clocks changed at 01:00.
pub spec fn is_overstayed(crossing: Crossing, delay: Int) -> Bool {
  (ask, leaves) = (crossing.ask, crossing.ask.leaves + delay)
  crossing.answer is :approved(terms)
    and (leaves > terms.until or (clocks_change_on(ask.date) and ask.leaves < 60 and leaves >= 60))
}

// What a leader gives up by a change. The page sends back the one that it showed them, and the
// server refuses the change if it would now cost anything else.
pub data Cost { lapsing: List<Stretch>, reopens_release: Bool }

pub fn Cost.new(current: Plan, situation: Situation, is_released: Bool, wanted: Plan) -> Cost {
  if wanted == current { return Cost { lapsing: [], reopens_release: false } }
  Cost { lapsing: situation.lapsing(wanted.asks()), reopens_release: is_released }
}
