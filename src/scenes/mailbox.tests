// Reads back the mail that a scene causes.
import server/scenarios { checkpoint, last_as_reply, wait }
import ../../share/terrain { Stretch }

// ## Subjects
// A leader's are for a walk on the larch round's day.

pub const asked_to_cross = "The walking club asks to cross your land"
pub const not_coming = "A group that you permitted is no longer coming that way"
pub const released_on_terms = "A walk that your standing terms approved has been released"

pub const ready_for_release = "A walk is ready for release"
pub const taken_back = "Another secretary has taken back a walk's release"

pub const your_walk = "Your walk on Saturday 13 March 2027:"
pub const now_cleared = "{your_walk} Cleared"
pub const needs_a_change = "{your_walk} Needs a change"
pub const awaiting_release = "{your_walk} Awaiting release"
pub const now_canceled = "{your_walk} Canceled"
pub const stretch_closed = "{your_walk} A stretch has been closed, so it needs a change"
pub const changed_hands = "{your_walk} A holding has changed hands, so its answers have ended"

pub const look_again =
  "{your_walk} A landholder has changed their terms or gate note, so look again"

// ## Letters

// `sheet` has the lines between the first, which repeats the subject, and the link.
pub data Letter { to: Text, subject: Text, sheet: List<Text> }

// Returns each mail that these steps cause. None may have a gate note, or a route outside a sheet.
pub fn letters_after(steps: fn()) -> List<Letter> {
  wait(10s)
  since = checkpoint()
  steps()
  wait(10s)
  var sent = List<Letter>()
  for name in ["admin", "bea", "gil", "lea", "sam"] {
    calls = since.outgoing_calls("MAIL {name}@example.com")
    for count in 1..=calls.size {
      (call, body) = (calls[count - 1], last_as_reply(calls[..count]).body)
      expect not body.contains("4471") and not body.contains("9902")
      expect not call.contains("padlock")
      lines = body.lines().filter(line => not line.is_empty())
      (subject, link) = (call.header("subject"), lines[lines.size - 1])
      page: Str = if name is "bea" | "gil" and not subject.starts_with("Your walk") {
        "land"
      } else {
        "walks/"
      }

      expect link.starts_with("https://app.example/{page}")
      expect lines[0] == "{subject}."
      if not [": Cleared", "so look again", "have ended"].any(it => subject.ends_with(it)) {
        expect lines.size == 2 and Stretch.all.all(stretch => not call.contains(stretch.title))
      }

      sent.push(Letter { to: name, subject, sheet: lines[1..lines.size - 1].map(it => Text(it)) })
    }
  }

  sent
}

// The same mails, each as its recipient and its subject.
pub fn mail_after(steps: fn()) -> List<Text> {
  letters_after(steps).map(it => "{it.to}: {it.subject}")
}
