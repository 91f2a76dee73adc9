// What a landholder says of a stretch once, for every walk.
import json { Json }
import time { Date }
import ./terrain { Stretch }

// `from` and `until` are minutes since midnight. The gate note isn't here, since it's a secret.
pub data StandingTerms { from: Int, until: Int, max_party: Int }

// Both days are included.
pub data Closure { key id: Text, first: Date, last: Date, reason: Text }
pub Closure is Json  // All of it is for every member to see.

pub fn Closure.covers(self, date: Date) -> Bool { @first <= date <= @last }

// Its closures are in the order that they were saved. Any member may read those and the terms.
// `declined_days` are one leader's, and the terms approve nothing of theirs on those days.
pub data Posting {
  key stretch: Stretch,
  terms: StandingTerms? = none,
  closures: List<Closure> = [],
  declined_days: List<Date> = [],
}

// Of closures that overlap, this gives the newest.
pub fn Posting.closure_on(self, date: Date) -> Closure? {
  @closures.last_where(closure => closure.covers(date))
}

// Leaves out the closures that are over.
pub fn Posting.as_of(self, today: Date) -> Posting {
  Posting { ..self, closures: @closures.filter(closure => closure.last >= today) }
}

pub fn posting_of(postings: [Posting], stretch: Stretch) -> Posting {
  postings.first_where(posting => posting.stretch == stretch) else Posting { stretch }
}

// Those of these stretches that are closed on this day.
pub fn closed_among(stretches: [Stretch], postings: [Posting], date: Date) -> List<Stretch> {
  stretches.filter(stretch => posting_of(postings, stretch).closure_on(date) is not none)
}
