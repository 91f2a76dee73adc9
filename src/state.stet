// What the server saves, and the rules that it follows. Rows are held in memory, and each change is
// synced to a log on disk before the reply is sent.
import time { Date }
import server/members
import server/private_rows { Private }
import server/saved_state
import server/store
import ../share/holdings { Holding }
import ../share/posting { Closure, Posting, StandingTerms, posting_of }
import ../share/terrain { Stretch }
import ./calendar
import ./roles
import ./roles { Role }
import ./walk { Walk }
import ./walk_rules

// A form shows the message that follows each `where`.
pub type UserName = Text
  where not it.is_blank() and it.char_count() <= 100, "Enter a name of up to 100 characters."

pub type GateNote = Text where it.char_count() <= 500, "Keep the note to 500 characters."

// How many of their asks, or of their mails to one person, a leader has used on the last day that
// they used one.
pub data Tally { day: Date, count: Int }

// Returns none if the day's limit has been reached.
pub fn count_one_more(tally: Tally?, day: Date, limit: Int) -> Tally? {
  so_far = if tally is some(last) and last.day == day { last.count } else { 0 }
  if so_far < limit { Tally { day, count: so_far + 1 } } else { none }
}

// Where a mail stands among those that a leader gets about one walk. `revision` is the walk's. The
// time orders what an older release queued, which has none. Of one change's mails, the leader's own
// comes after any that they get as a secretary or a landholder.
pub data Turn { revision: Int, queued_at: Moment, is_for_leader: Bool }
pub Turn is Ordered

// The note's owner is the landholder who set the terms.
pub data Standing { terms: StandingTerms, note: Private<GateNote> }

pub type State {
  // By user id. Show these to others, and not email addresses.
  pub names: store.Table<Text, UserName> = store.Table(),
  // The id of whoever answers for a holding, by the holding's name.
  pub holders: store.Table<Text, Text> = store.Table(),
  pub walks: store.Table<Text, Walk, store.InMemory, WalkIndexes> = store.Table(),  // by id
  // By the walk's id and the stretch's name. A note's owner is the landholder who wrote it.
  pub gate_notes: store.Table<(Text, Text), Private<GateNote>> = store.Table(),
  pub tallies: store.Table<Text, Tally> = store.Table(),           // by the leader's id
  pub standing: store.Table<Text, Standing> = store.Table(),       // by the stretch's name
  pub closures: store.Table<Text, List<Closure>> = store.Table(),  // by the stretch's name
  // The days that have been declined, by the stretch's name and the leader's id.
  pub refusals: store.Table<(Text, Text), List<Date>> = store.Table(),
  // Older releases kept a refusal only on its walk, so the first start copies those to `refusals`.
  pub has_copied_refusals: Bool = false,
  // By the leader's id and the recipient's.
  pub mail_tallies: store.Table<(Text, Text), Tally> = store.Table(),
  // The latest news that has gone to a walk's leader, by the walk's id.
  pub last_told: store.Table<Text, Turn> = store.Table(),
}

pub State is store.Tables

pub data WalkIndexes { leader: store.Index<Text>, holding: store.Index<Text> }

pub WalkIndexes is store.Indexes<Text, Walk> {
  fn add_keys(edit self, _id: Text, saved: Walk) {
    @leader.add(saved.leader_id)
    asked = saved.crossings + saved.dropped
    for holding in Holding.all {
      if asked.any(it => it.ask.stretch.holding == holding) { @holding.add(holding.name) }
    }
  }
}

pub const database = saved_state.Database<State>.new()

// Users sign in with an email address that they've shown is theirs. Their session is in a cookie.
pub const store_options: saved_state.Options = saved_state.Options {
  members: members.Options {
    token_transport: :cookie,
    names: :confirmed_emails,
    // This lets a secretary who leaves be removed by another.
    top_role: Role.secretary.rank(),
  },
}

pub State is saved_state.Stored {
  keeps_members = true
  keeps_jobs = true
  staff_role = Role.secretary.rank()  // The lowest rank for an export that takes `Staff`.

  // This runs after every change, whichever mutation, job or sign-up made it. If a rule is broken,
  // nothing is saved.
  fn rules(before: State, after: State, edit tx: saved_state.Tx) {
    State {
      names,
      holders,
      walks,
      gate_notes,
      tallies,
      standing,
      closures,
      refusals,
      has_copied_refusals,
      mail_tallies,
      last_told,
    } = after

    is_secretary = roles.is_secretary(tx.role)

    only_own_name = names.all_changes(before.names, (member_id, _, _) => member_id == tx.user_id)
    kept_only_own_name =
      tx.keeps_rule("only the secretary sets someone else's name", only_own_name or is_secretary)
    proved require kept_only_own_name

    named_by_secretary = holders.all_changes(before.holders, (_, _, _) => is_secretary)
    kept_named_by_secretary =
      tx.keeps_rule("only the secretary says who answers for a holding", named_by_secretary)
    proved require kept_named_by_secretary

    answers_end = holders.all_changes(before.holders, (_, _, _) => {
      walks.all()
        .keys()
        .all(id => walk_rules.inherits_nothing(before, after, id, calendar.today(tx.now)))
    })

    kept_answers_end =
      tx.keeps_rule("no answer or gate note outlasts a change of hands", answers_end)
    proved require kept_answers_end

    has_same_holders = holders.all_changes(before.holders, (_, _, _) => false)
    others_stand = has_same_holders or walks.all_changes(before.walks, (_, previous, next) => {
      next is not some(saved) or walk_rules.others_stand(before, after, previous, saved)
    })

    kept_others_stand = tx.keeps_rule("a change of hands leaves other holdings alone", others_stand)
    proved require kept_others_stand

    planned_by_leader = walks.all_changes(before.walks, (_, previous, next) => {
      next is some(saved) and walk_rules.only_leader_plans(previous, saved, tx.user_id)
    })

    kept_planned_by_leader =
      tx.keeps_rule("only its leader plans a walk, and nobody erases one", planned_by_leader)
    proved require kept_planned_by_leader

    asks_follow_plan = walks.all_changes(before.walks, (_, previous, next) => {
      next is not some(saved) or walk_rules.asks_follow_plan(previous, saved)
    })

    kept_asks_follow_plan =
      tx.keeps_rule("landholders are asked about the real plan", asks_follow_plan)
    proved require kept_asks_follow_plan

    permitted_by_holder = walks.all_changes(before.walks, (_, previous, next) => {
      next is not some(saved)
        or walk_rules.only_holder_permits(before, after, previous, saved, tx.user_id)
    })

    kept_permitted_by_holder =
      tx.keeps_rule("only a stretch's landholder gives permission for it", permitted_by_holder)
    proved require kept_permitted_by_holder

    approvals_stand = walks.all_changes(before.walks, (_, previous, next) => {
      next is not some(saved)
        or walk_rules.kept_approvals_stand(before, after, previous, saved, tx.user_id)
    })

    kept_approvals_stand =
      tx.keeps_rule("an approval stands while its terms are kept", approvals_stand)
    proved require kept_approvals_stand

    answered_by_holder = walks.all_changes(before.walks, (_, previous, next) => {
      next is not some(saved)
        or walk_rules.only_holder_answers(before, after, previous, saved, tx.user_id)
    })

    kept_answered_by_holder =
      tx.keeps_rule("only a stretch's landholder declines it, or relents", answered_by_holder)
    proved require kept_answered_by_holder

    released_by_secretary = walks.all_changes(before.walks, (_, previous, next) => {
      next is not some(saved) or walk_rules.only_secretary_releases(previous, saved, is_secretary)
    })

    kept_released_by_secretary =
      tx.keeps_rule("only the secretary releases, and only that plan", released_by_secretary)
    proved require kept_released_by_secretary

    release_stands = walks.all_changes(before.walks, (_, previous, next) => {
      next is not some(saved) or walk_rules.release_stands(previous, saved, is_secretary)
    })

    kept_release_stands = tx.keeps_rule("a release isn't reopened without cause", release_stands)
    proved require kept_release_stands

    canceled_rightly = walks.all_changes(before.walks, (_, _, next) => {
      next is not some(saved)
        or walk_rules.only_leader_or_secretary_cancels(saved, tx.user_id, is_secretary)
    })

    kept_canceled_rightly =
      tx.keeps_rule("only its leader or the secretary cancels a walk", canceled_rightly)
    proved require kept_canceled_rightly

    revision_rises = walks.all_changes(before.walks, (_, previous, next) => {
      next is not some(saved) or walk_rules.changes_raise_revision(previous, saved)
    })

    kept_revision_rises = tx.keeps_rule("a walk that changes gets a new revision", revision_rises)
    proved require kept_revision_rises

    requests_move_on = walks.all_changes(before.walks, (_, previous, next) => {
      next is not some(saved) or walk_rules.requests_move_on(previous, saved)
    })

    kept_requests_move_on =
      tx.keeps_rule("a request that changes gets a new revision", requests_move_on)
    proved require kept_requests_move_on

    hand_remembered = walks.all_changes(before.walks, (_, previous, next) => {
      next is not some(saved)
        or walk_rules.hand_answers_are_remembered(before, after, previous, saved, tx.user_id)
    })

    kept_hand_remembered = tx.keeps_rule("an answer by hand is remembered", hand_remembered)
    proved require kept_hand_remembered

    closed_stay_closed = walks.all_old_rows(before.walks, saved => {
      not walk_rules.has_ended(saved, calendar.today(tx.now))
    })

    kept_closed_stay_closed =
      tx.keeps_rule("a walk that's canceled or over never changes", closed_stay_closed)
    proved require kept_closed_stay_closed

    noted_by_holder = gate_notes.all_changes(before.gate_notes, (key, _, note) => {
      Stretch.from_name(key.1) is some(stretch) and match note {
        some(written) => (before.is_holder(tx.user_id, stretch.holding)
            and written.owner == tx.user_id)
          or walk_rules.is_standing_note(after, key.0, stretch)
        none => before.is_holder(tx.user_id, stretch.holding)
          or walk_rules.changes_hands(before, after, stretch)
      }
    })

    kept_noted_by_holder =
      tx.keeps_rule("only a stretch's landholder writes its gate note", noted_by_holder)
    proved require kept_noted_by_holder

    noted_with_answer = gate_notes.all_changes(before.gate_notes, (key, _, _) => {
      (previous, next) = (before.walks.get(key.0), walks.get(key.0))
      Stretch.from_name(key.1) is some(stretch)
        and (walk_rules.is_answered_anew(previous, next, stretch)
          or (walk_rules.changes_hands(before, after, stretch)
            and walk_rules.is_asked_anew(previous, next, stretch)))
    })

    kept_noted_with_answer =
      tx.keeps_rule("a gate note only changes along with its request", noted_with_answer)
    proved require kept_noted_with_answer

    only_own_tally =
      tallies.all_changes(before.tallies, (leader_id, _, _) => leader_id == tx.user_id)
    kept_only_own_tally = tx.keeps_rule("nobody uses up another leader's asks", only_own_tally)
    proved require kept_only_own_tally

    only_own_mail =
      mail_tallies.all_changes(before.mail_tallies, (key, _, _) => key.0 == tx.user_id)
    kept_only_own_mail = tx.keeps_rule("nobody uses up another leader's mail", only_own_mail)
    proved require kept_only_own_mail

    set_by_holder = standing.all_changes(before.standing, (name, _, row) => {
      Stretch.from_name(name) is some(stretch) and match row {
        some(set) => before.is_holder(tx.user_id, stretch.holding) and set.note.owner == tx.user_id
        none => before.is_holder(tx.user_id, stretch.holding) or is_secretary
      }
    })

    kept_set_by_holder =
      tx.keeps_rule("only a stretch's landholder sets its standing terms", set_by_holder)
    proved require kept_set_by_holder

    closed_by_holder = closures.all_changes(before.closures, (name, _, row) => {
      Stretch.from_name(name) is some(stretch)
        and (before.is_holder(tx.user_id, stretch.holding)
          or (row is none and walk_rules.changes_hands(before, after, stretch)))
    })

    kept_closed_by_holder =
      tx.keeps_rule("only a stretch's landholder closes it, or lifts a closure", closed_by_holder)
    proved require kept_closed_by_holder

    closures_reach_walks = closures.all_changes(before.closures, (name, _, _) => {
      walks.all()
        .keys()
        .all(id => walk_rules.heeds_closures_of(after, id, name, calendar.today(tx.now)))
    })

    kept_closures_reach_walks =
      tx.keeps_rule("a closure, or its end, reaches every active walk", closures_reach_walks)
    proved require kept_closures_reach_walks

    closures_heeded = walks.all_changes(before.walks, (_, previous, next) => {
      next is not some(saved) or walk_rules.changes_heed_closures(after, previous, saved)
    })

    kept_closures_heeded =
      tx.keeps_rule("a request is closed just while a closure covers it", closures_heeded)
    proved require kept_closures_heeded

    postings_end = Stretch.all.all(stretch => {
      not walk_rules.changes_hands(before, after, stretch)
        or not (standing.has(stretch.name) or closures.has(stretch.name))
    })

    kept_postings_end =
      tx.keeps_rule("nothing that's posted outlasts a change of hands", postings_end)
    proved require kept_postings_end

    refusals_recorded = walks.all_changes(before.walks, (_, previous, next) => {
      next is not some(saved) or walk_rules.refusals_are_recorded(after, previous, saved)
    })

    kept_refusals_recorded = tx.keeps_rule("every refusal is recorded", refusals_recorded)
    proved require kept_refusals_recorded

    is_first_start = has_copied_refusals and not before.has_copied_refusals
    refusals_kept = refusals.all_changes(before.refusals, (key, previous, next) => {
      Stretch.from_name(key.0) is some(stretch) and match next {
        some(days) => (before.is_holder(tx.user_id, stretch.holding) or is_first_start)
          and (previous else []).all(day => days.has(day))
        none => walk_rules.changes_hands(before, after, stretch)
      }
    })

    kept_refusals_kept =
      tx.keeps_rule("only its landholder records a refusal, and nobody erases one", refusals_kept)
    proved require kept_refusals_kept

    refusals_heeded = walks.all_changes(before.walks, (_, previous, next) => {
      next is not some(saved) or walk_rules.heeds_refusals(after, previous, saved)
    })

    kept_refusals_heeded =
      tx.keeps_rule("standing terms never approve what was declined", refusals_heeded)
    proved require kept_refusals_heeded

    news_moves_on = last_told.all_changes(before.last_told, (_, previous, next) => {
      next is some(later) and (previous is not some(earlier) or earlier <= later)
    })

    kept_news_moves_on = tx.keeps_rule("what a leader was last told never goes back", news_moves_on)
    proved require kept_news_moves_on
  }
}

pub fn State.holder_of(self, holding: Holding) -> Text? { @holders.get(holding.name) }

pub fn State.is_holder(self, user_id: Str, holding: Holding) -> Bool {
  @holder_of(holding) is some(holder_id) and holder_id == user_id
}

pub fn State.land_of(self, user_id: Str) -> List<Holding> {
  claim every holding: Holding { result.has(holding) == @is_holder(user_id, holding) }

  var land = List<Holding>()
  for holding in Holding.all {
    if @is_holder(user_id, holding) { land.push(holding) }
  }

  land
}

pub fn State.declined_days(self, leader_id: Text, stretch: Stretch) -> List<Date> {
  @refusals.get((stretch.name, leader_id)) else []
}

pub fn State.closures_of(self, stretch: Stretch) -> List<Closure> {
  @closures.get(stretch.name) else []
}

pub fn State.posting_for(self, leader_id: Text, stretch: Stretch) -> Posting {
  Posting {
    stretch,
    terms: @standing.get(stretch.name)?.terms,
    closures: @closures_of(stretch),
    declined_days: @declined_days(leader_id, stretch),
  }
}

pub fn State.postings_for(self, leader_id: Text) -> List<Posting> {
  claim every stretch: Stretch {
    posting_of(result, stretch) == @posting_for(leader_id, stretch)
  }

  Stretch.all.map(stretch => @posting_for(leader_id, stretch))
}
