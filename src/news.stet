// Saves a walk, and works out who should hear about the change. Nobody sits watching this app, so a
// request that isn't mailed wouldn't be answered.
import time { Date }
import server/backend { Tx }
import server/jobs { Queue }
import ../share/holdings { Holding }
import ../share/status { Status }
import ./calendar
import ./mail_limit
import ./news_mail { Notice, Notices, Topic }
import ./roles
import ./state { State }
import ./walk { Walk }

pub fn add_walk(edit db: State, edit tx: Tx, id: Str, added: Walk) {
  claim db.walks.row(id) == added and db.walks.differs_only_at((old db).walks, id)
  claim mail_limit.only_uses_own(old db, db, old tx.user_id)

  announce(edit db, edit tx, id, added, has_new_note: false)
  db.walks.insert(id, added)
}

// Gate notes are kept apart from the walk, so the caller says whether one is changing.
pub fn save_walk(edit db: State, edit tx: Tx, id: Str, changed: Walk, has_new_note: Bool = false) {
  claim db.walks.row(id) == changed and db.walks.differs_only_at((old db).walks, id)
  claim mail_limit.only_uses_own(old db, db, old tx.user_id)

  announce(edit db, edit tx, id, changed, has_new_note)
  db.walks.put(id, changed)
}

// Saves a walk without its answers for land that has changed hands. Its leader gets just this mail,
// whatever becomes of its status. The new landholder gets one for all walks, by `announce_waiting`.
pub fn save_vacated(edit db: State, edit tx: Tx, id: Str, saved: Walk, land: [Holding]) {
  vacated = saved.without_answers_on(land)
  if saved.has_answer_on(land) { tell(edit tx, saved.leader_id, :changed_hands, id, vacated) }
  db.walks.put(id, vacated)
}

// For someone who has just become able to answer for these holdings. They get one mail, if any
// request is waiting there.
pub fn announce_waiting(db: State, edit tx: Tx, recipient: Str, holdings: [Holding]) {
  today = calendar.today(tx.now)
  for holding in holdings {
    for row in db.walks.all_with_key(it => it.holding, holding.name) {
      saved = row.value()
      is_waiting = saved.crossings.any(it => it.is_open() and it.ask.stretch.holding == holding)
      if is_waiting and not saved.status(today).is_closed() {
        tell(edit tx, recipient, :asked, row.key(), saved)
        return
      }
    }
  }
}

// Each leader gets just this mail for a walk that a closure stops, whatever its status was.
pub fn announce_closure(db: State, edit tx: Tx, walk_ids: [Text]) {
  for id in walk_ids {
    saved = db.walks.get(id) else panic("no walk is ever erased")
    tell(edit tx, saved.leader_id, :closed, id, saved)
  }
}

fn announce(edit db: State, edit tx: Tx, id: Str, changed: Walk, has_new_note: Bool) {
  // When a leader asks for a walk, changes its plan or cancels it, no mail gets past their limit.
  spec is_leading = changed.leader_id == old tx.user_id
    and ((old db).walks.row(id) is not some(was)
      or was.plan != changed.plan
      or changed.stage == :canceled)
  claim before tell(recipient: told_id) {
    not is_leading or last mail_limit.use_one(recipient: told_id) returned true
  }

  // Nothing else that anyone does uses it up.
  claim if not is_leading { mail_limit.use_one never called }
  claim mail_limit.only_uses_own(old db, db, old tx.user_id)

  (before, today) = (db.walks.get(id), calendar.today(tx.now))
  var told = Set<(Text, Topic)>()
  for (audience, topic) in news(before, changed, has_new_note, today) {
    for recipient in recipients(db, tx, changed, audience) { told.add((recipient, topic)) }
  }

  is_cleared = changed.status(today) is :cleared
  for (recipient, topic) in told {
    if is_leaders_act(before, changed, tx.user_id) {
      tell_within_limit(edit db, edit tx, recipient, topic, id, changed)
    } else {
      tell(edit tx, recipient, topic, id, changed, has_sheet: is_cleared and topic.may_have_sheet())
    }
  }
}

// Whatever else a leader does to their walk, they do as a secretary or a landholder.
fn is_leaders_act(before: Walk?, after: Walk, user_id: Str) -> Bool {
  after.leader_id == user_id and (before?.plan != after.plan or after.stage is :canceled)
}

fn tell_within_limit(
  edit db: State,
  edit tx: Tx,
  recipient: Text,
  topic: Topic,
  walk_id: Str,
  about: Walk,
) {
  spec leader_id = old tx.user_id
  spec day = calendar.today(old tx.now)
  spec used = mail_limit.mails_sent(old db, leader_id, recipient, day)
  claim tell.calls.size == if used < 60 { 1 } else { 0 }
  claim mail_limit.mails_sent(db, leader_id, recipient, day) == used + tell.calls.size

  if mail_limit.use_one(edit db, tx.user_id, recipient, calendar.today(tx.now)) {
    tell(edit tx, recipient, topic, walk_id, about)
  }
}

// Nobody is told of what they did themselves, except that a leader still needs their gate sheet.
fn tell(
  edit tx: Tx,
  recipient: Str,
  topic: Topic,
  walk_id: Str,
  about: Walk,
  has_sheet: Bool = false,
) {
  if recipient == tx.user_id and not has_sheet { return }
  Notices {}.add(edit tx, recipient, Notice { recipient, topic, walk_id, revision: about.revision })
}

type Audience = leader | secretaries | holder(Holding)

fn news(before: Walk?, after: Walk, has_new_note: Bool, today: Date) -> List<(Audience, Topic)> {
  var found = List<(Audience, Topic)>()
  for crossing in after.crossings {
    was_open = before?.crossing(crossing.ask.stretch)?.is_open() else false
    if crossing.is_open() and not was_open {
      found.push((:holder(crossing.ask.stretch.holding), :asked))
    }
  }

  previous = before else {
    if after.status(today) is :ready { found.push((:secretaries, :ready)) }
    return found
  }

  for crossing in previous.crossings {
    is_off = after.stage is :canceled or after.crossing(crossing.ask.stretch) is none
    if crossing.is_permitted() and is_off {
      found.push((:holder(crossing.ask.stretch.holding), :not_coming))
    }
  }

  (old_status, new_status) = (previous.status(today), after.status(today))
  if old_status is :cleared and new_status is :cleared {
    has_new_terms = after.crossings.map(it => it.answer) != previous.crossings.map(it => it.answer)
    if has_new_terms or has_new_note { found.push((:leader, :new_terms)) }
  }

  if new_status == old_status { return found }
  is_taken_back = old_status is :cleared and after.plan == previous.plan
  if new_status is :ready {
    found.push((:secretaries, if is_taken_back { :taken_back } else { :ready }))
  }

  if new_status is :cleared {
    for crossing in after.crossings.filter(it => it.is_by_standing_terms()) {
      found.push((:holder(crossing.ask.stretch.holding), :released))
    }
  }

  // `announce_closure` tells the leader of that.
  is_stopped = new_status is :blocked and after.crossings.any(it => it.answer is :closed(_))
  if concerns_leader(old_status, new_status) and not is_stopped { found.push((:leader, :status)) }
  found
}

table concerns_leader(old_status: Status, new_status: Status) -> Bool {
  :cleared | _                                 => true
  _        | :cleared or :blocked or :canceled => true
  _        | _                                 => false
}

fn recipients(db: State, tx: Tx, changed: Walk, audience: Audience) -> List<Text> {
  match audience {
    :leader => [changed.leader_id]
    :holder(holding) => if db.holder_of(holding) is some(id) { [id] } else { [] }
    :secretaries =>
      tx.members.list().items.filter(it => roles.is_secretary(it.role)).map(it => it.id)
  }
}
