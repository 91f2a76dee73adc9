// What's posted on the stretches, as every member may see it.
import ../../share/posting { Posting }
import ../../share/wording { closure_text, standing_text }

// For a row of a list.
pub view PostingLines(posting: Posting) {
  if posting.terms is some(terms) {
    <small>"Standing terms: {standing_text(terms)}"</small>
  } else {
    <small>"No standing terms"</small>
  }
  for closure in posting.closures.sorted_by(it => it.first) {
    <small class="closure danger">{closure_text(closure)}</small>
  }
}
