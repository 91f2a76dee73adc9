// Mails the news that news.stet has queued. No mail has a gate note in it, and only a leader's gate
// sheet says anything about the route.
import error
import json { Json }
import smtp
import time { Date }
import server/backend { Tx }
import server/jobs { Job }
import server/mail
import server/private_rows
import ../share/wording { day_text }
import ./account_mail
import ./calendar
import ./gate_sheet
import ./mail_settings { Mailer }
import ./state { State, Turn, database }
import ./walk { Walk }

// `wording` has each one's subject.
pub type Topic =
  | asked          // to a landholder
  | not_coming     // to a landholder
  | ready          // to the secretaries
  | status         // to the leader
  | taken_back     // to the secretaries
  | changed_hands  // to the leader
  | new_terms      // to the leader
  | released       // to a landholder
  | closed         // to the leader

pub Topic is Json { is_saved = true }

// These carry the walk's gate sheet while it's cleared.
fn Topic.may_have_sheet(self) -> Bool { self is :status | :new_terms | :changed_hands }

fn Topic.is_for_leader(self) -> Bool { @may_have_sheet() or self is :closed }

// `revision` is the walk's, after the change that this tells of. Older releases didn't save it.
pub data Notice { recipient: Text, topic: Topic, walk_id: Text, revision: Int = 0 }
pub Notice is Json { is_saved = true }

pub data Notices {}

pub Notices is jobs.Queue {
  name = "notices"
  Value = Notice
}

// Runs until the server stops. account_mail.stet logs what's wrong with the settings.
pub fn send_notices() {
  claim never uses private_rows.read_as  // So it can't look inside a gate note.

  (mailer, site_url) = account_mail.read_settings() catch _ { return }

  // Two mails that the relay had at once could arrive in either order, so each person's go singly.
  Notices {}.run(
    database,
    :one_peer,
    job => send_in_turn(mailer, site_url, job),
    record_turn,
    options: jobs.Options { max_concurrent_per_owner: 1 },
  )
}

// If this fails, it's called again later. By then a leader may have had newer news of the walk, and
// so it's dropped.
fn send_in_turn(mailer: Mailer, site_url: Href, job: Job<Notice>) -> Turn? {
  claim before send(_, _, _) {
    last turn_of(_, _, _) returned none or last is_overtaken(_, _, _) returned false
  }

  turn = turn_of(database.state(), job.value, job.added_at)
  if turn is some(its) and is_overtaken(database.state(), job.value.walk_id, its) { return none }
  send(mailer, site_url, job.value)
  turn
}

fn record_turn(edit db: State, edit _tx: Tx, notice: Notice, sent: Turn?) {
  // From then on, news of an earlier state of the walk is overtaken, and no later news is.
  claim if sent is some(gone) {
    every other: Turn {
      if other.revision < gone.revision {
        is_overtaken(db, notice.walk_id, other)
      } else if other.revision > gone.revision {
        is_overtaken(db, notice.walk_id, other) == is_overtaken(old db, notice.walk_id, other)
      }
    }
  }

  turn = sent else return
  if not is_overtaken(db, notice.walk_id, turn) { db.last_told.put(notice.walk_id, turn) }
}

// Returns none unless it's to a leader, about their own walk. One request speaks for all that are
// waiting on its reader's land, so no news of a walk replaces it.
fn turn_of(db: State, notice: Notice, queued_at: Moment) -> Turn? {
  is_to_leader = db.walks.get(notice.walk_id)?.leader_id == notice.recipient
  if not is_to_leader or notice.topic is :asked { return none }
  Turn { revision: notice.revision, queued_at, is_for_leader: notice.topic.is_for_leader() }
}

fn is_overtaken(db: State, walk_id: Text, turn: Turn) -> Bool {
  db.last_told.get(walk_id) is some(last) and turn < last
}

fn send(mailer: Mailer, site_url: Href, notice: Notice) {
  member = database.members().get(notice.recipient) else return
  if member.disabled { return }
  address = smtp.Address.parse_international(member.name)
    else fail jobs.give_up(error.other("that address can't be mailed"))
  (subject, text) = letter(database.state(), notice, calendar.today(Clock.now()), site_url)
  message = smtp.Mail {
    sender: smtp.Mailbox { name: "Permission to Cross", address: mailer.sender },
    to: [smtp.Mailbox { name: "", address }],
    subject,
    text,
  }

  with mail.Transport = mailer.relay { jobs.require_sent(mail.try_send("", message)) }
}

// Returns the mail's subject and its text. A leader is told of the walk as it is now, so that a
// mail that's late can't say "Cleared" wrongly, or carry an old sheet.
fn letter(db: State, notice: Notice, today: Date, site_url: Href) -> (Text, Text) {
  // Anyone but the leader of a cleared walk gets just the subject and the link.
  claim if not gate_sheet.is_due(db, notice.recipient, notice.walk_id, today) {
    db.walks.row(notice.walk_id) is some(row)
      and result.1 == "{result.0}.\n\n{wording(notice, row, today, site_url).1}\n"
  }

  saved = db.walks.get(notice.walk_id) else panic("no walk is ever erased")
  (subject, link) = wording(notice, saved, today, site_url)
  if notice.topic.may_have_sheet()
      and gate_sheet.text_for(db, notice.recipient, notice.walk_id, today) is some(sheet) {
    return (subject, "{subject}.\n\n{sheet}\n\n{link}\n")
  }

  (subject, "{subject}.\n\n{link}\n")
}

fn wording(notice: Notice, saved: Walk, today: Date, site_url: Href) -> (Text, Href) {
  walk_link: Href = "{site_url}/walks/{notice.walk_id}"
  match notice.topic {
    :asked => ("The walking club asks to cross your land", "{site_url}/land")
    :not_coming => ("A group that you permitted is no longer coming that way", "{site_url}/land")
    :released => ("A walk that your standing terms approved has been released", "{site_url}/land")
    :ready => ("A walk is ready for release", walk_link)
    :taken_back => ("Another secretary has taken back a walk's release", walk_link)
    :status => (for_leader(saved, saved.status(today).title), walk_link)
    :closed => (for_leader(saved, "A stretch has been closed, so it needs a change"), walk_link)
    :changed_hands =>
      (for_leader(saved, "A holding has changed hands, so its answers have ended"), walk_link)
    :new_terms => (
      for_leader(saved, "A landholder has changed their terms or gate note, so look again"),
      walk_link,
    )
  }
}

fn for_leader(saved: Walk, headline: Str) -> Text {
  "Your walk on {day_text(saved.plan.date)}: {headline}"
}
