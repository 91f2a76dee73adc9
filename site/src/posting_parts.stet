// What's posted on the stretches, as every member may see it.
import ../../share/posting { Posting }
import ../../share/wording { closure_text, standing_text }

// All of it, so that a leader can choose a day and a start.
pub view PostingList(postings: [Posting]) {
  shown = postings.filter(it => it.terms is not none or not it.closures.is_empty())

  if shown.is_empty() { return }
  <h2>"Standing terms and closures"</h2>
  <ul class="list" aria-label="Standing terms and closures">
    for posting in shown {
      <li><div><strong>{posting.stretch.title}</strong><PostingLines posting={posting}/></div></li>
    }
  </ul>
}

// For a row of a list.
pub view PostingLines(posting: Posting) {
  if posting.terms is some(terms) {
    <small>"Standing terms: {standing_text(terms)}"</small>
  } else {
    <small>"No standing terms"</small>
  }
  for closure in posting.closures.sorted_by(it => it.first) {
    <small class="closure">{closure_text(closure)}</small>
  }
}
