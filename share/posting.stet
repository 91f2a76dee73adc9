// What a landholder has said of a stretch that reaches beyond one walk: standing terms, closures,
// and the days for which they've declined a leader.
import json { Json }
import time { Date }
import ./terrain { Stretch }

// `from` and `until` are minutes since midnight. The gate note isn't here, since it's a secret.
pub data StandingTerms { from: Int, until: Int, max_party: Int }

// Both days are included.
pub data Closure { key id: Text, first: Date, last: Date, reason: Text }
pub Closure is Json  // All of it is for every member to see.

pub fn Closure.covers(self, date: Date) -> Bool { @first <= date <= @last }

// A stretch's closures are in the order that they were saved. Of those that overlap, this gives the
// newest.
pub fn closure_on(closures: [Closure], date: Date) -> Closure? {
  closures.last_where(closure => closure.covers(date))
}

pub fn not_over(closures: [Closure], today: Date) -> List<Closure> {
  closures.filter(closure => closure.last >= today)
}

// What's posted on a stretch for one leader. The terms and closures are the same for everyone.
// `declined_days` are this leader's, and the terms approve nothing of theirs on those days.
pub data Posting {
  key stretch: Stretch,
  terms: StandingTerms? = none,
  closures: List<Closure> = [],
  declined_days: List<Date> = [],
}

pub fn posting_of(postings: [Posting], stretch: Stretch) -> Posting {
  postings.first_where(posting => posting.stretch == stretch) else Posting { stretch }
}

// Those of these stretches that are closed on this day.
pub fn closed_among(stretches: [Stretch], postings: [Posting], date: Date) -> List<Stretch> {
  stretches.filter(stretch => closure_on(posting_of(postings, stretch).closures, date) is not none)
}
