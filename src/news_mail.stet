// Mails the news that news.stet has queued. A mail only says where to look, so it has no gate note
// in it, and tells a landholder nothing about the route.
import error
import json { Json }
import smtp
import server/jobs
import server/mail
import server/private_rows
import ../share/wording { day_text }
import ./account_mail
import ./calendar
import ./mail_settings { Mailer }
import ./state { database }
import ./walk { Walk }

pub type Topic =
  | asked
  | not_coming
  | ready
  | status
  | taken_back
  | changed_hands
  | new_terms
  | released
  | closed

pub Topic is Json { is_saved = true }

pub data Notice { recipient: Text, topic: Topic, walk_id: Text }
pub Notice is Json { is_saved = true }

pub data Notices {}

pub Notices is jobs.Queue {
  name = "notices"
  Value = Notice
}

// Runs until the server stops. account_mail.stet logs what's wrong with the settings.
pub fn send_notices() {
  claim never uses private_rows.read_as  // So it can't look inside a gate note.

  (mailer, site_url) = account_mail.read_settings() catch _ { return }
  Notices {}.run_calls(database, :one_peer, job => send(mailer, site_url, job.value))
}

// If this fails, it's called again later.
fn send(mailer: Mailer, site_url: Href, notice: Notice) {
  member = database.members().get(notice.recipient) else return
  if member.disabled { return }
  address = smtp.Address.parse_international(member.name)
    else fail jobs.give_up(error.other("that address can't be mailed"))
  (subject, link) = wording(notice, site_url)
  message = smtp.Mail {
    sender: smtp.Mailbox { name: "Permission to Cross", address: mailer.sender },
    to: [smtp.Mailbox { name: "", address }],
    subject,
    text: "{subject}.\n\n{link}\n",
  }

  with mail.Transport = mailer.relay { jobs.require_sent(mail.try_send("", message)) }
}

// A leader is told the status as it is now, so that a mail that's late can't say "Cleared" wrongly.
fn wording(notice: Notice, site_url: Href) -> (Text, Href) {
  match notice.topic {
    :asked => ("The walking club asks to cross your land", "{site_url}/land")
    :not_coming => ("A group that you permitted is no longer coming that way", "{site_url}/land")
    :released => ("A walk that your standing terms approved has been released", "{site_url}/land")
    :ready => ("A walk is ready for release", "{site_url}/walks/{notice.walk_id}")
    :taken_back =>
      ("Another secretary has taken back a walk's release", "{site_url}/walks/{notice.walk_id}")
    :status => {
      status = saved_walk(notice).status(calendar.today(Clock.now()))
      for_leader(notice, site_url, status.title)
    }
    :closed => for_leader(notice, site_url, "A stretch has been closed, so it needs a change")
    :changed_hands =>
      for_leader(notice, site_url, "A holding has changed hands, so its answers have ended")
    :new_terms => for_leader(
      notice,
      site_url,
      "A landholder has changed their terms or gate note, so look again",
    )
  }
}

fn for_leader(notice: Notice, site_url: Href, headline: Str) -> (Text, Href) {
  day = day_text(saved_walk(notice).plan.date)
  ("Your walk on {day}: {headline}", "{site_url}/walks/{notice.walk_id}")
}

fn saved_walk(notice: Notice) -> Walk {
  database.state().walks.get(notice.walk_id) else panic("no walk is ever erased")
}
