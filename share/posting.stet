// What a landholder says of a stretch once, for every walk. Any member may read it.
import ./terrain { Stretch }

// `from` and `until` are minutes since midnight. The gate note isn't here, since it's a secret.
pub data StandingTerms { from: Int, until: Int, max_party: Int }

pub data Posting { key stretch: Stretch, terms: StandingTerms? = none }

pub fn posting_of(postings: [Posting], stretch: Stretch) -> Posting {
  postings.first_where(posting => posting.stretch == stretch) else Posting { stretch }
}
