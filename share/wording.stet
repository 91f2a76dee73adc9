// How days, distances and terms are put into words, on the page and in mail.
import time { Date }
import ./clock { clock_text, span_text }
import ./permission { Answer, Terms }
import ./plan { Ask }
import ./posting { Closure, StandingTerms }
import ./terrain { Stretch }

const weekdays: [Str] = [
  "Monday", "Tuesday", "Wednesday", "Thursday", "Friday", "Saturday", "Sunday",
]

pub fn day_text(date: Date) -> Text { "{weekdays[date.weekday() - 1]} {date_text(date)}" }

fn date_text(date: Date) -> Text { "{date.day} {time.month_names[date.month - 1]} {date.year}" }

pub fn days_text(closure: Closure) -> Text {
  (first, last) = (closure.first, closure.last)
  if first == last { return date_text(last) }
  is_one_month = (first.year, first.month) == (last.year, last.month)
  "{if is_one_month { "{first.day}" } else { date_text(first) }} to {date_text(last)}"
}

pub fn closure_text(closure: Closure) -> Text {
  days = "Closed {days_text(closure)}"
  if closure.reason.is_empty() { days } else { "{days}: “{closure.reason}”" }
}

pub fn distance_text(meters: Int) -> Text { "{(F64(meters) / 1000.0).to_fixed(1)} km" }

pub fn party_text(party: Int) -> Text { party.with_noun("walker", "walkers") }

pub fn stretches_text(stretches: [Stretch]) -> Text {
  last = stretches.last() else return ""
  others = stretches[..stretches.size - 1].map(stretch => Text(stretch.title))
  if others.is_empty() { last.title } else { "{others.join(", ")} and {last.title}" }
}

pub fn closed_text(stretches: [Stretch], date: Date) -> Text {
  "{stretches_text(stretches)} {if stretches.size == 1 { "is" } else { "are" }} closed on {day_text(date)}."
}

pub const clock_change_text =
  "The clocks change during this walk. Finish before that, or start after it."

pub fn terms_text(terms: Terms) -> Text { limits_text(terms.from, terms.until, terms.max_party) }

pub fn standing_text(terms: StandingTerms) -> Text {
  limits_text(terms.from, terms.until, terms.max_party)
}

fn limits_text(from: Int, until: Int, max_party: Int) -> Text {
  "{span_text(from, until)}, up to {party_text(max_party)}"
}

// Says how an ask is outside some terms. It's empty if the ask is inside them.
pub fn breach_text(terms: Terms, ask: Ask) -> Text {
  sentences = terms.breaches(ask).map(breach => match breach {
    :other_day => "The terms are for {day_text(terms.date)}."
    :too_early => "On at {clock_text(ask.enters)}, but it opens at {clock_text(terms.from)}."
    :too_late => "Off at {clock_text(ask.leaves)}, but it closes at {clock_text(terms.until)}."
    :too_many => "{party_text(ask.party)}, but the limit is {terms.max_party}."
  })

  sentences.join(" ")
}

// An answer's name, and the tone that it's drawn in.
pub table answer_label(answer: Answer) -> (Str, Literal) {
  :waiting     => ("Waiting", "warning")
  :approved(_) => ("Approved", "success")
  :offered(_)  => ("Other terms offered", "danger")
  :lapsed(_)   => ("Asked again", "warning")
  :declined(_) => ("Declined", "danger")
  :closed(_)   => ("Closed", "danger")
}

expect day_text(Date.of(2027, 3, 14) else never) == "Sunday 14 March 2027"
expect distance_text(6400) == "6.4 km"
expect stretches_text([:tramway, :peat_road, :tarn_gill]) == "Old Tramway, Peat Road and Tarn Gill"
