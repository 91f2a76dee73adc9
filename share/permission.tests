import ./plan { march }

fn ask_at(enters: Int, leaves: Int, party: Int = 12, day: Int = 13) -> Ask {
  Ask { stretch: :larch_ride, from: :hanging_stone, date: march(day), enters, leaves, party }
}

fn ten_to_noon() -> Terms {
  Terms { date: march(13), from: 600, until: 720, max_party: 12 }
}

fn answer_after(answer: Answer, before: Ask, after: Ask) -> Answer {
  Crossing { ask: before, answer }.with_ask(after).answer
}

test "terms cover their own limits, and not a minute or a walker more" {
  expect ten_to_noon().covers(ask_at(600, 720))
  expect ten_to_noon().breaches(ask_at(599, 720)) == [:too_early]
  expect ten_to_noon().breaches(ask_at(600, 721)) == [:too_late]
  expect ten_to_noon().breaches(ask_at(600, 720, party: 13)) == [:too_many]
  expect ten_to_noon().breaches(ask_at(600, 730, day: 14)) == [:other_day, :too_late]
}

test "an approval stands through a change that keeps its terms, and lapses otherwise" {
  (terms, asked) = (ten_to_noon(), ask_at(610, 640))
  expect answer_after(:approved(terms), asked, ask_at(690, 720, party: 3)) == :approved(terms)
  broken = each(ask_at(691, 721), ask_at(610, 640, party: 13), ask_at(610, 640, day: 20))
  expect answer_after(:approved(terms), asked, broken) == :lapsed(terms)
}

test "an approval that has lapsed doesn't come back with the old plan" {
  terms = ten_to_noon()
  expect answer_after(:lapsed(terms), ask_at(800, 830), ask_at(610, 640)) == :lapsed(terms)
}

test "an offer becomes an approval once the plan fits it, and ends with its day" {
  (terms, asked) = (ten_to_noon(), ask_at(540, 570))
  expect answer_after(:offered(terms), asked, ask_at(600, 630)) == :approved(terms)
  expect answer_after(:offered(terms), asked, ask_at(570, 600)) == :offered(terms)
  expect answer_after(:offered(terms), asked, ask_at(600, 630, day: 14)) == :waiting
}

test "a refusal stands until something else is asked" {
  asked = ask_at(610, 640)
  expect answer_after(:declined("Felling"), asked, asked) == :declined("Felling")
  expect answer_after(:declined("Felling"), asked, ask_at(610, 640, day: 20)) == :waiting
}

test "an answer by hand is remembered when it ends, until the land changes hands" {
  unanswered = Crossing { ask: ask_at(610, 640) }
  expect not unanswered.with_ask(ask_at(611, 641)).with_ask(ask_at(612, 642)).is_by_hand()
  given: Answer = each(:declined(""), :approved(ten_to_noon()))
  ended = unanswered.answered(given).with_ask(ask_at(610, 640, day: 20))
  expect ended.awaits_answer() and ended.is_by_hand()
  expect not ended.without_answer_on([:birkrigg]).is_by_hand()
}

test "a request that an older release saved counts as answered by hand if it may have been" {
  ask = ask_at(610, 640)
  expect [1, 2, 3].map(revision => Crossing { ask, revision }.is_by_hand()) == [false, false, true]
  answer: Answer = each(:approved(ten_to_noon()), :lapsed(ten_to_noon()), :declined(""))
  expect Crossing { ask, answer, revision: 2 }.is_by_hand()
}

test "the effect of a change on a stretch" {
  (terms, early, fitting) = (ten_to_noon(), ask_at(540, 570), ask_at(610, 640))
  approved = Situation { crossings: [Crossing { ask: fitting, answer: :approved(terms) }] }
  offered = Situation { crossings: [Crossing { ask: early, answer: :offered(terms) }] }
  expect approved.effect_on(fitting) is :stands and approved.effect_on(early) is :lapses
  expect offered.effect_on(fitting) is :gained and offered.effect_on(early) is :unresolved
  expect Situation {}.effect_on(fitting) is :asked
  expect approved.lapsing([early]) == [:larch_ride] and offered.lapsing([early]).is_empty()
}
