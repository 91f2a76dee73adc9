// What a landholder does under My land: standing terms and closures.
import calls { Seen }
import server/scenarios { TestClient }
import ../../share/plan { at, march }
import ../../share/posting { Closure, posting_of }
import ../../share/terrain { Stretch }
import ../closures { Closing }
import ../postings
import ../requests { Approval }
import ../standing { OwnTerms }

// For an answer by hand, or for standing terms.
pub fn hours(from: Str, until: Str, max_party: Int = 15, gate_note: Str = "") -> Approval {
  Approval { from: at(from), until: at(until), max_party, gate_note }
}

pub fn own_terms(holder: TestClient, stretch: Stretch) -> Seen<OwnTerms> {
  Seen.of(holder.send(Server.standing.own(stretch)))
}

pub fn set_terms(holder: TestClient, stretch: Stretch, approval: Approval) {
  holder.send(Server.standing.save(own_terms(holder, stretch), approval))
}

// The stretches that a member can see have standing terms.
pub fn with_terms(member: TestClient) -> List<Stretch> {
  member.send(Server.postings.list()).filter(it => it.terms is not none).map(it => it.stretch)
}

// The days are counted from 1 March.
pub fn days(first: Int, last: Int, reason: Str = "Felling") -> Closing {
  (from, until) = (march(1).plus_days(first - 1), march(1).plus_days(last - 1))
  Closing { first: from else never, last: until else never, reason }
}

// Closes the stretch as the page would, and returns how many walks its landholder was told of.
pub fn close(holder: TestClient, stretch: Stretch, closing: Closing) -> Int {
  accepted = holder.send(Server.closures.walks_at_stake(stretch, closing))
  holder.send(Server.closures.add(stretch, closing, accepted))
  accepted
}

pub fn closures_of(member: TestClient, stretch: Stretch) -> List<Closure> {
  posting_of(member.send(Server.postings.list()), stretch).closures
}

pub fn lift_one(holder: TestClient, stretch: Stretch, index: Int = 0) {
  holder.send(Server.closures.lift(stretch, closures_of(holder, stretch)[index].id))
}
