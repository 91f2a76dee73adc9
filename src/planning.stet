// What a leader does: asking for a walk, and changing it.
import calls { Edit, Seen }
import time { Date }
import server/backend { Tx, User }
import ../share/clock { minute_of }
import ../share/permission { Cost, Crossing, Situation, crossing_of, follows_from, is_closed_on }
import ../share/plan { Delay, Plan }
import ../share/posting { Posting, closed_among, posting_of }
import ../share/terrain { Stretch }
import ../share/wording { clock_change_text, closed_text }
import ./access
import ./calendar
import ./mail_limit
import ./news
import ./standing
import ./state { State, count_one_more }
import ./walk { Walk }
import ./walk_rules
import ./walks

pub type Title = walk.Title
pub data Proposal { title: Title, plan: Plan }

// These keep one account from burying the landholders in requests. mail_limit.stet limits the mail.
const max_active_walks = 20
const max_asks_a_day = 60  // enough to plan all of those in one sitting, and reroute each twice

// Returns the new walk's id.
export mutation propose(user: User, edit db: State, edit tx: Tx, proposal: Proposal) -> Text {
  spec day = calendar.today(old tx.now)
  spec used = asks_used(old db, user.id, day)
  claim if succeeds { used < 60 and asks_used(db, user.id, day) == used + 1 }

  check_walkable(proposal.plan)
  check_ahead(proposal.plan, tx.now)
  added = planned(db, user.id, proposal)
  today = calendar.today(tx.now)
  active = access.walks_led(db, user).count(((_, saved)) => not saved.status(today).has_ended())
  if active >= max_active_walks {
    fail calls.invalid("You can have up to {max_active_walks} walks ahead. Cancel one first.")
  }

  count_ask(edit db, user, tx.now)
  id = tx.new_id()
  news.add_walk(edit db, edit tx, id, added)
  prove every stretch: Stretch {
    if standing.is_newly_approved(none, added, stretch) {
      added.crossing(stretch) is some(crossing) and walk_rules.follows_standing_terms(db, crossing)
    }
  }

  standing.give_notes(edit db, id, none, added)
  id
}

// `accepted` is what the page told the leader that this would cost.
export mutation change(
  user: User,
  edit db: State,
  edit tx: Tx,
  id: Text,
  accepted: Cost,
  proposal: Edit<Proposal>,
) -> Proposal {
  saved = access.walk_to_change(db, user, id)
  walks.check_active(saved, tx.now)
  wanted = proposal.over(Proposal { title: saved.title, plan: saved.plan })

  // On the day itself, a leader may need to change a walk whose start has passed.
  if wanted.plan.date != saved.plan.date { check_ahead(wanted.plan, tx.now) }
  changed = replanned(db, saved, wanted, accepted)
  save_change(edit db, edit tx, user, id, saved, changed)
  Proposal { title: changed.title, plan: changed.plan }
}

export mutation start_late(
  user: User,
  edit db: State,
  edit tx: Tx,
  id: Text,
  seen: Seen<Plan>,
  delay: Delay,
  accepted: Cost,
) {
  saved = access.walk_to_change(db, user, id)
  walks.check_active(saved, tx.now)
  seen.check_unchanged(saved.plan)
  wanted = saved.plan.delayed(delay) else fail calls.invalid("That start would be after midnight.")
  changed = replanned(db, saved, Proposal { title: saved.title, plan: wanted }, accepted)
  save_change(edit db, edit tx, user, id, saved, changed)
}

fn save_change(edit db: State, edit tx: Tx, user: User, id: Text, saved: Walk, changed: Walk) {
  proved require db.walks.row(id) == saved and may_take_notes(db, saved, changed)
  claim if succeeds {
    db.walks.row(id) == changed and db.walks.differs_only_at((old db).walks, id)
  }

  claim if succeeds {
    every key: (Text, Text) {
      identical(db.gate_notes.row(key), (old db).gate_notes.row(key))
        or (db.gate_notes.row(key) is not none
          and Stretch.from_name(key.1) is some(stretch)
          and walk_rules.is_standing_note(db, key.0, stretch)
          and walk_rules.is_answered_anew((old db).walks.row(key.0), db.walks.row(key.0), stretch))
    }
  }

  claim db.tallies.differs_only_at((old db).tallies, user.id)
  claim mail_limit.only_uses_own(old db, db, old tx.user_id)

  // Only a change that adds a stretch uses an ask, and it's refused if there's none left.
  spec day = calendar.today(old tx.now)
  spec used = asks_used(old db, user.id, day)
  claim if succeeds {
    asks_used(db, user.id, day) == used + (if adds_stretch(saved, changed) { 1 } else { 0 })
  }

  claim if adds_stretch(saved, changed) and used >= 60 { fails }

  if changed.plan.route.legs.any(leg => not saved.plan.route.has(leg.stretch)) {
    count_ask(edit db, user, tx.now)
  }

  news.save_walk(edit db, edit tx, id, changed)
  standing.give_notes(edit db, id, saved, changed)
}

// For a new walk, or a change that adds a stretch, which are refused once the asks are used.
fn count_ask(edit db: State, user: User, now: Moment) {
  spec used = asks_used(old db, user.id, calendar.today(now))
  claim succeeds == (used < 60)
  claim if succeeds { asks_used(db, user.id, calendar.today(now)) == used + 1 }
  claim db.tallies.differs_only_at((old db).tallies, user.id)

  counted = count_one_more(db.tallies.get(user.id), calendar.today(now), max_asks_a_day)
    else fail calls.invalid(
      "You've asked for a new walk or a new stretch {max_asks_a_day} times today. Try again tomorrow."
    )

  db.tallies.put(user.id, counted)
}

fn check_walkable(wanted: Plan) {
  if wanted.problem() is some(problem) { fail calls.invalid(problem) }
  if not calendar.runs_evenly(wanted.date, minute_of(wanted.start), wanted.finish()) {
    fail calls.invalid(clock_change_text)
  }
}

fn check_not_closed(postings: [Posting], wanted: Plan) {
  claim succeeds == every leg in wanted.route.legs {
    not is_closed_on(posting_of(postings, leg.stretch).closures, wanted.date)
  }

  closed = closed_among(wanted.route.stretches(), postings, wanted.date)
  if not closed.is_empty() { fail calls.invalid(closed_text(closed, wanted.date)) }
}

fn check_ahead(wanted: Plan, now: Moment) {
  (today, time_now) = calendar.local(now)
  if wanted.date < today { fail calls.invalid("That day has already passed.") }
  if wanted.date == today and minute_of(wanted.start) < minute_of(time_now) {
    fail calls.invalid("That start time has already passed.")
  }
}

fn planned(db: State, leader_id: Text, proposal: Proposal) -> Walk {
  claim if succeeds {
    every crossing in result.crossings { is_fairly_asked(db, leader_id, none, crossing) }
  }

  claim if succeeds {
    every stretch: Stretch { not walk_rules.was_answered(result, stretch) }
  }

  claim if succeeds {
    result.leader_id == leader_id and walk_rules.heeds_refusals(db, none, result)
  }

  postings = db.postings_for(leader_id)
  check_not_closed(postings, proposal.plan)
  added = Walk(leader_id, proposal.title.trim(), proposal.plan, postings: postings)
  prove every crossing in added.crossings { is_fairly_asked(db, leader_id, none, crossing) } by {
    asking_keeps_rules(db, leader_id, none, postings, crossing)
  }

  added
}

// Returns the walk as it would be, unless that costs anything but what its leader has accepted.
fn replanned(db: State, saved: Walk, wanted: Proposal, accepted: Cost) -> Walk {
  claim if succeeds { walk_rules.asks_follow_plan(saved, result) }
  claim if succeeds { walk_rules.requests_move_on(saved, result) }
  claim if succeeds { walk_rules.changes_raise_revision(saved, result) }
  claim if succeeds { walk_rules.only_leader_plans(saved, result, saved.leader_id) }
  claim if succeeds {
    every crossing in result.crossings { walk_rules.keeps_its_approval(saved, crossing) }
  }

  claim if succeeds {
    every crossing in result.crossings {
      walk_rules.has_no_new_terms(saved, crossing)
        or walk_rules.follows_standing_terms(db, crossing)
    }
  }

  claim if succeeds {
    every crossing in result.crossings { walk_rules.is_left_alone(saved, crossing) }
  }

  claim if succeeds { walk_rules.changes_heed_closures(db, saved, result) }
  claim if succeeds { walk_rules.refusals_are_recorded(db, saved, result) }
  claim if succeeds { walk_rules.heeds_refusals(db, saved, result) }
  claim if succeeds {
    every stretch: Stretch {
      walk_rules.was_answered(result, stretch) == walk_rules.was_answered(saved, stretch)
    }
  }

  claim if succeeds { may_take_notes(db, saved, result) }

  // The leader loses just what they agreed to lose.
  claim if succeeds {
    every stretch: Stretch {
      accepted.lapsing.has(stretch) == walk_rules.is_reopened(saved, result, stretch)
    }
  }

  claim if succeeds {
    accepted.reopens_release == (saved.stage == :released and result.stage != :released)
  }

  check_walkable(wanted.plan)
  postings = db.postings_for(saved.leader_id)
  if wanted.plan != saved.plan { check_not_closed(postings, wanted.plan) }
  if Cost(saved.plan, saved.situation(postings), saved.stage is :released, wanted.plan)
      != accepted {
    fail calls.invalid(
      "Someone has just answered, which alters what this would reopen. Nothing was saved, so look again."
    )
  }

  changed = saved.with_plan(wanted.plan, postings: postings)
  if wanted.plan != saved.plan {
    prove every crossing in changed.crossings {
      is_fairly_asked(db, saved.leader_id, saved, crossing)
    } by {
      asking_keeps_rules(db, saved.leader_id, saved, postings, crossing)
    }
  }

  prove every stretch: Stretch {
    if changed.crossing(stretch) is some(later) and saved.crossing(stretch) != later {
      walk_rules.is_answered_anew(saved, changed, stretch)
    }
  }

  Walk { ..changed, title: wanted.title.trim() }
}

// ## For the claims about asks

spec fn asks_used(db: State, leader_id: Text, day: Date) -> Int {
  if db.tallies.row(leader_id) is some(tally) and tally.day == day { tally.count } else { 0 }
}

spec fn adds_stretch(saved: Walk, changed: Walk) -> Bool {
  any leg in changed.plan.route.legs {
    every earlier in saved.plan.route.legs { earlier.stretch != leg.stretch }
  }
}

// ## For the proofs of `State.rules`

spec fn may_take_notes(db: State, saved: Walk, changed: Walk) -> Bool {
  every stretch: Stretch {
    if standing.is_newly_approved(saved, changed, stretch) {
      changed.crossing(stretch) is some(crossing)
        and walk_rules.follows_standing_terms(db, crossing)
        and walk_rules.is_answered_anew(saved, changed, stretch)
    }
  }
}

spec fn is_fairly_asked(db: State, leader_id: Text, saved: Walk?, crossing: Crossing) -> Bool {
  stretch = crossing.ask.stretch
  walk_rules.keeps_its_approval(saved, crossing)
    and walk_rules.is_left_alone(saved, crossing)
    and (walk_rules.has_no_new_terms(saved, crossing)
      or (walk_rules.follows_standing_terms(db, crossing)
        and not walk_rules.was_declined(db, leader_id, crossing)))
    and (saved?.crossings.has(crossing) == true
      or (walk_rules.heeds_closures(db, crossing) and crossing.answer is not :declined(_)))
    and (saved?.crossing(stretch) == crossing
      or crossing.revision
        > (saved?.crossing(stretch)?.revision
          else crossing_of(saved?.dropped else [], stretch)?.revision
          else 0))
    and crossing.is_by_hand() == walk_rules.was_answered(saved, stretch)
    and (not crossing.is_by_standing_terms()
      or saved?.crossing(stretch)?.answer == crossing.answer
      or walk_rules.follows_standing_terms(db, crossing))
}

proof fn asking_keeps_rules(
  db: State,
  leader_id: Text,
  saved: Walk?,
  postings: [Posting],
  crossing: Crossing,
) {
  require follows_from(saved?.situation(postings) else Situation { postings }, crossing)
  require posting_of(postings, crossing.ask.stretch)
    == db.posting_for(leader_id, crossing.ask.stretch)
  require not is_closed_on(db.closures_of(crossing.ask.stretch), crossing.ask.date)
  claim is_fairly_asked(db, leader_id, saved, crossing)
}
