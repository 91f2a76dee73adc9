// Keeps a leader from burying a landholder or a secretary in mail.
import time { Date }
import ./state { State, count_one_more }

const max_mails_a_day = 60

// Counts a mail that a leader's act sends this person. Returns false if they've had enough today.
pub fn use_one(edit db: State, leader_id: Text, recipient: Text, today: Date) -> Bool {
  spec used = mails_sent(old db, leader_id, recipient, today)
  claim result == (used < 60)
  claim mails_sent(db, leader_id, recipient, today) == used + (if result { 1 } else { 0 })
  claim db.mail_tallies.differs_only_at((old db).mail_tallies, (leader_id, recipient))

  tally = db.mail_tallies.get((leader_id, recipient))
  counted = count_one_more(tally, today, max_mails_a_day) else return false
  db.mail_tallies.put((leader_id, recipient), counted)
  true
}

// Whether no other leader's counts have changed.
pub spec fn only_uses_own(before: State, after: State, leader_id: Text) -> Bool {
  every key: (Text, Text) {
    key.0 == leader_id or identical(after.mail_tallies.row(key), before.mail_tallies.row(key))
  }
}

pub spec fn mails_sent(db: State, leader_id: Text, recipient: Text, day: Date) -> Int {
  tally = db.mail_tallies.row((leader_id, recipient)) else return 0
  if tally.day == day { tally.count } else { 0 }
}
