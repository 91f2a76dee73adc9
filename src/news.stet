// Saves a walk, and queues the mail about it. Nobody sits watching this app, so a request that
// isn't mailed wouldn't be answered. audiences.stet says who is due which mail, and news_mail.stet
// writes and sends it.
import server/backend { Tx }
import server/jobs { Queue }
import ../share/holdings { Holding }
import ./audiences { Cause, Change }
import ./calendar
import ./mail_limit
import ./news_mail { Notice, Notices, Topic }
import ./roles
import ./state { State }
import ./walk { Stage, Walk }

pub fn add_walk(edit db: State, edit tx: Tx, id: Str, added: Walk) {
  claim db.walks.row(id) == added and db.walks.differs_only_at((old db).walks, id)
  claim mail_limit.only_uses_own(old db, db, old tx.user_id)

  announce(edit db, edit tx, id, added, :other)
  db.walks.insert(id, added)
}

pub fn save_walk(edit db: State, edit tx: Tx, id: Str, changed: Walk, cause: Cause = :other) {
  claim db.walks.row(id) == changed and db.walks.differs_only_at((old db).walks, id)
  claim mail_limit.only_uses_own(old db, db, old tx.user_id)

  announce(edit db, edit tx, id, changed, cause)
  db.walks.put(id, changed)
}

// Saves a walk without its answers for land that has changed hands. Its leader gets just this mail,
// whatever becomes of its status. The new landholder gets one for all walks, by `announce_waiting`.
pub fn save_vacated(edit db: State, edit tx: Tx, id: Str, saved: Walk, land: [Holding]) {
  vacated = saved.without_answers_on(land)
  if saved.has_answer_on(land) { tell(edit tx, saved.leader_id, :changed_hands, id, vacated) }
  db.walks.put(id, vacated)
}

// For someone who has just become able to answer for these holdings. They get one mail, if any
// request is waiting there.
pub fn announce_waiting(db: State, edit tx: Tx, recipient: Str, holdings: [Holding]) {
  today = calendar.today(tx.now)
  for holding in holdings {
    for row in db.walks.all_with_key(it => it.holding, holding.name) {
      saved = row.value()
      is_waiting =
        saved.crossings.any(it => it.awaits_answer() and it.ask.stretch.holding == holding)
      if is_waiting and not saved.status(today).has_ended() {
        tell(edit tx, recipient, :asked, row.key(), saved)
        return
      }
    }
  }
}

// Queues the mail for turning the saved walk into this one, which may be the same.
pub fn announce(edit db: State, edit tx: Tx, id: Str, changed: Walk, cause: Cause) {
  // When a leader asks for a walk, changes its plan or cancels it, no mail gets past their limit.
  spec is_leading = changed.leader_id == old tx.user_id
    and ((old db).walks.row(id) is not some(was)
      or was.plan != changed.plan
      or changed.stage == :canceled)
  claim before tell(recipient: told_id) {
    not is_leading or last mail_limit.use_one(recipient: told_id) returned true
  }

  // Nothing else that anyone does uses it up.
  claim if not is_leading { mail_limit.use_one never called }
  claim mail_limit.only_uses_own(old db, db, old tx.user_id)

  before = db.walks.get(id)
  change = Change { before, after: changed, cause, today: calendar.today(tx.now) }
  for (recipient, topic) in mail_due(db, tx, change) {
    if is_leaders_act(before, changed, tx.user_id) {
      tell_within_limit(edit db, edit tx, recipient, topic, id, changed)
    } else {
      tell(edit tx, recipient, topic, id, changed)
    }
  }
}

// Each recipient's id, with a topic. Nobody gets the same mail twice, whatever land they hold.
fn mail_due(db: State, tx: Tx, change: Change) -> Set<(Text, Topic)> {
  var due = Set<(Text, Topic)>()
  for (holding, topic) in change.for_landholders() {
    if db.holder_of(holding) is some(holder_id) { due.add((holder_id, topic)) }
  }

  if change.for_secretaries() is some(topic) {
    for member in tx.members.list().items {
      if roles.is_secretary(member.role) { due.add((member.id, topic)) }
    }
  }

  if change.for_leader() is some(topic) { due.add((change.after.leader_id, topic)) }
  due
}

// Whatever else a leader does to their walk, they do as a secretary or a landholder.
fn is_leaders_act(before: Walk?, after: Walk, user_id: Str) -> Bool {
  after.leader_id == user_id and (before?.plan != after.plan or after.stage is :canceled)
}

fn tell_within_limit(
  edit db: State,
  edit tx: Tx,
  recipient: Text,
  topic: Topic,
  walk_id: Str,
  about: Walk,
) {
  spec leader_id = old tx.user_id
  spec day = calendar.today(old tx.now)
  spec used = mail_limit.mails_sent(old db, leader_id, recipient, day)
  claim tell.calls.size == if used < 60 { 1 } else { 0 }
  claim mail_limit.mails_sent(db, leader_id, recipient, day) == used + tell.calls.size

  if mail_limit.use_one(edit db, tx.user_id, recipient, calendar.today(tx.now)) {
    tell(edit tx, recipient, topic, walk_id, about)
  }
}

fn tell(edit tx: Tx, recipient: Str, topic: Topic, walk_id: Str, about: Walk) {
  if recipient == tx.user_id and not is_sent_for_own_act(topic, about.stage) { return }
  Notices {}.add(edit tx, recipient, Notice { recipient, topic, walk_id, revision: about.revision })
}

// Nobody is told of what they did themselves, except that a leader who releases their own walk, or
// changes its terms, still needs the new gate sheet.
table is_sent_for_own_act(topic: Topic, stage: Stage) -> Bool {
  :status or :new_terms | :released => true
  _                     | _         => false
}
