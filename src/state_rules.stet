// The parts of `State.rules`, by subject. Above each rule is the number of the one in NOTES.md that
// it helps to keep. Rules 1 and 2 are kept by the types Walk and Crossing, and rules 8, 13 and 18
// are about what's sent, which these can't see.
part of state

// ## A change of hands

fn check_changes_of_hands(before: State, after: State, edit tx: saved_state.Tx) {
  State { holders, walks, standing, closures, .. } = after

  // Rule 14.
  answers_end = holders.all_changes(before.holders, (_, _, _) => {
    walks.all()
      .keys()
      .all(id => walk_rules.inherits_nothing(before, after, id, calendar.today(tx.now)))
  })

  kept_answers_end = tx.keeps_rule("no answer or gate note outlasts a change of hands", answers_end)
  proved require kept_answers_end

  // Rule 14.
  postings_end = Stretch.all.all(stretch => {
    not walk_rules.changes_hands(before, after, stretch)
      or not (standing.has(stretch.name) or closures.has(stretch.name))
  })

  kept_postings_end =
    tx.keeps_rule("nothing that's posted outlasts a change of hands", postings_end)
  proved require kept_postings_end

  // Rule 14.
  has_same_holders = holders.all_changes(before.holders, (_, _, _) => false)
  others_stand = has_same_holders or walks.all_changes(before.walks, (_, previous, next) => {
    next is not some(saved) or walk_rules.others_stand(before, after, previous, saved)
  })

  kept_others_stand = tx.keeps_rule("a change of hands leaves other holdings alone", others_stand)
  proved require kept_others_stand
}

// ## Plans

fn check_plans(before: State, after: State, edit tx: saved_state.Tx) {
  State { walks, .. } = after

  // Rule 10.
  planned_by_leader = walks.all_changes(before.walks, (_, previous, next) => {
    next is some(saved) and walk_rules.only_leader_plans(previous, saved, tx.user_id)
  })

  kept_planned_by_leader =
    tx.keeps_rule("only its leader plans a walk, and nobody erases one", planned_by_leader)
  proved require kept_planned_by_leader

  // Rule 4.
  asks_follow_plan = walks.all_changes(before.walks, (_, previous, next) => {
    next is not some(saved) or walk_rules.asks_follow_plan(previous, saved)
  })

  kept_asks_follow_plan =
    tx.keeps_rule("landholders are asked about the real plan", asks_follow_plan)
  proved require kept_asks_follow_plan
}

// ## Answers

fn check_answers(before: State, after: State, edit tx: saved_state.Tx) {
  State { walks, .. } = after

  // Rules 3 and 16.
  permitted_by_holder = walks.all_changes(before.walks, (_, previous, next) => {
    next is not some(saved)
      or walk_rules.only_holder_permits(before, after, previous, saved, tx.user_id)
  })

  kept_permitted_by_holder =
    tx.keeps_rule("only a stretch's landholder gives permission for it", permitted_by_holder)
  proved require kept_permitted_by_holder

  // Rule 5.
  approvals_stand = walks.all_changes(before.walks, (_, previous, next) => {
    next is not some(saved)
      or walk_rules.kept_approvals_stand(before, after, previous, saved, tx.user_id)
  })

  kept_approvals_stand =
    tx.keeps_rule("an approval stands while its terms are kept", approvals_stand)
  proved require kept_approvals_stand

  // Rule 3.
  answered_by_holder = walks.all_changes(before.walks, (_, previous, next) => {
    next is not some(saved)
      or walk_rules.only_holder_answers(before, after, previous, saved, tx.user_id)
  })

  kept_answered_by_holder =
    tx.keeps_rule("only a stretch's landholder declines it, or relents", answered_by_holder)
  proved require kept_answered_by_holder
}

// ## Releasing and canceling

fn check_stages(before: State, after: State, edit tx: saved_state.Tx) {
  State { walks, .. } = after
  is_secretary = roles.is_secretary(tx.role)

  // Rule 6.
  released_by_secretary = walks.all_changes(before.walks, (_, previous, next) => {
    next is not some(saved) or walk_rules.only_secretary_releases(previous, saved, is_secretary)
  })

  kept_released_by_secretary =
    tx.keeps_rule("only the secretary releases, and only that plan", released_by_secretary)
  proved require kept_released_by_secretary

  // No number. It keeps a release that rule 6 doesn't reopen.
  release_stands = walks.all_changes(before.walks, (_, previous, next) => {
    next is not some(saved) or walk_rules.release_stands(previous, saved, is_secretary)
  })

  kept_release_stands = tx.keeps_rule("a release isn't reopened without cause", release_stands)
  proved require kept_release_stands

  // No number. README.md says who may cancel.
  canceled_rightly = walks.all_changes(before.walks, (_, _, next) => {
    next is not some(saved)
      or walk_rules.only_leader_or_secretary_cancels(saved, tx.user_id, is_secretary)
  })

  kept_canceled_rightly =
    tx.keeps_rule("only its leader or the secretary cancels a walk", canceled_rightly)
  proved require kept_canceled_rightly
}

// ## A walk's history

fn check_history(before: State, after: State, edit tx: saved_state.Tx) {
  State { walks, .. } = after

  // Rule 7.
  revision_rises = walks.all_changes(before.walks, (_, previous, next) => {
    next is not some(saved) or walk_rules.changes_raise_revision(previous, saved)
  })

  kept_revision_rises = tx.keeps_rule("a walk that changes gets a new revision", revision_rises)
  proved require kept_revision_rises

  // Rule 7.
  requests_move_on = walks.all_changes(before.walks, (_, previous, next) => {
    next is not some(saved) or walk_rules.requests_move_on(previous, saved)
  })

  kept_requests_move_on =
    tx.keeps_rule("a request that changes gets a new revision", requests_move_on)
  proved require kept_requests_move_on

  // Rule 16.
  hand_remembered = walks.all_changes(before.walks, (_, previous, next) => {
    next is not some(saved)
      or walk_rules.hand_answers_are_remembered(before, after, previous, saved, tx.user_id)
  })

  kept_hand_remembered = tx.keeps_rule("an answer by hand is remembered", hand_remembered)
  proved require kept_hand_remembered

  // Rule 11.
  ended_walks_stay = walks.all_old_rows(before.walks, saved => {
    not walk_rules.has_ended(saved, calendar.today(tx.now))
  })

  kept_ended_walks_stay =
    tx.keeps_rule("a walk that's canceled or over never changes", ended_walks_stay)
  proved require kept_ended_walks_stay
}

// ## Gate notes

fn check_gate_notes(before: State, after: State, edit tx: saved_state.Tx) {
  State { walks, gate_notes, .. } = after

  // Rules 3 and 9.
  noted_by_holder = gate_notes.all_changes(before.gate_notes, (key, _, note) => {
    Stretch.from_name(key.1) is some(stretch) and match note {
      some(written) => (before.is_holder(tx.user_id, stretch.holding)
          and written.owner == tx.user_id)
        or walk_rules.is_standing_note(after, key.0, stretch)
      none => before.is_holder(tx.user_id, stretch.holding)
        or walk_rules.changes_hands(before, after, stretch)
    }
  })

  kept_noted_by_holder =
    tx.keeps_rule("only a stretch's landholder writes its gate note", noted_by_holder)
  proved require kept_noted_by_holder

  // Rules 7 and 11.
  noted_with_answer = gate_notes.all_changes(before.gate_notes, (key, _, _) => {
    (previous, next) = (before.walks.get(key.0), walks.get(key.0))
    Stretch.from_name(key.1) is some(stretch)
      and (walk_rules.is_answered_anew(previous, next, stretch)
        or (walk_rules.changes_hands(before, after, stretch)
          and walk_rules.is_asked_anew(previous, next, stretch)))
  })

  kept_noted_with_answer =
    tx.keeps_rule("a gate note only changes along with its request", noted_with_answer)
  proved require kept_noted_with_answer
}

// ## Standing terms and closures

fn check_postings(before: State, after: State, edit tx: saved_state.Tx) {
  State { walks, standing, closures, .. } = after
  is_secretary = roles.is_secretary(tx.role)

  // Rule 3.
  set_by_holder = standing.all_changes(before.standing, (name, _, row) => {
    Stretch.from_name(name) is some(stretch) and match row {
      some(set) => before.is_holder(tx.user_id, stretch.holding) and set.note.owner == tx.user_id
      none => before.is_holder(tx.user_id, stretch.holding) or is_secretary
    }
  })

  kept_set_by_holder =
    tx.keeps_rule("only a stretch's landholder sets its standing terms", set_by_holder)
  proved require kept_set_by_holder

  // Rule 3.
  closed_by_holder = closures.all_changes(before.closures, (name, _, row) => {
    Stretch.from_name(name) is some(stretch)
      and (before.is_holder(tx.user_id, stretch.holding)
        or (row is none and walk_rules.changes_hands(before, after, stretch)))
  })

  kept_closed_by_holder =
    tx.keeps_rule("only a stretch's landholder closes it, or lifts a closure", closed_by_holder)
  proved require kept_closed_by_holder

  // Rule 15.
  closures_reach_walks = closures.all_changes(before.closures, (name, _, _) => {
    walks.all()
      .keys()
      .all(id => walk_rules.heeds_closures_of(after, id, name, calendar.today(tx.now)))
  })

  kept_closures_reach_walks =
    tx.keeps_rule("a closure, or its end, reaches every active walk", closures_reach_walks)
  proved require kept_closures_reach_walks

  // Rule 15.
  closures_heeded = walks.all_changes(before.walks, (_, previous, next) => {
    next is not some(saved) or walk_rules.changes_heed_closures(after, previous, saved)
  })

  kept_closures_heeded =
    tx.keeps_rule("a request is closed just while a closure covers it", closures_heeded)
  proved require kept_closures_heeded
}

// ## Refusals

fn check_refusals(before: State, after: State, edit tx: saved_state.Tx) {
  State { walks, refusals, has_copied_refusals, .. } = after

  // Rule 17.
  refusals_recorded = walks.all_changes(before.walks, (_, previous, next) => {
    next is not some(saved) or walk_rules.refusals_are_recorded(after, previous, saved)
  })

  kept_refusals_recorded = tx.keeps_rule("every refusal is recorded", refusals_recorded)
  proved require kept_refusals_recorded

  // Rules 3 and 17.
  is_first_start = has_copied_refusals and not before.has_copied_refusals
  refusals_kept = refusals.all_changes(before.refusals, (key, previous, next) => {
    Stretch.from_name(key.0) is some(stretch) and match next {
      some(days) => (before.is_holder(tx.user_id, stretch.holding) or is_first_start)
        and (previous else []).all(day => days.has(day))
      none => walk_rules.changes_hands(before, after, stretch)
    }
  })

  kept_refusals_kept =
    tx.keeps_rule("only its landholder records a refusal, and nobody erases one", refusals_kept)
  proved require kept_refusals_kept

  // Rule 17.
  refusals_heeded = walks.all_changes(before.walks, (_, previous, next) => {
    next is not some(saved) or walk_rules.heeds_refusals(after, previous, saved)
  })

  kept_refusals_heeded =
    tx.keeps_rule("standing terms never approve what was declined", refusals_heeded)
  proved require kept_refusals_heeded
}

// ## A leader's limits and mail

fn check_limits_and_mail(before: State, after: State, edit tx: saved_state.Tx) {
  State { tallies, mail_tallies, last_told, .. } = after

  // No number. README.md gives the limit on asks.
  only_own_tally = tallies.all_changes(before.tallies, (leader_id, _, _) => leader_id == tx.user_id)
  kept_only_own_tally = tx.keeps_rule("nobody uses up another leader's asks", only_own_tally)
  proved require kept_only_own_tally

  // Rule 19.
  only_own_mail = mail_tallies.all_changes(before.mail_tallies, (key, _, _) => key.0 == tx.user_id)
  kept_only_own_mail = tx.keeps_rule("nobody uses up another leader's mail", only_own_mail)
  proved require kept_only_own_mail

  // Rule 20.
  news_moves_on = last_told.all_changes(before.last_told, (_, previous, next) => {
    next is some(later) and (previous is not some(earlier) or earlier <= later)
  })

  kept_news_moves_on = tx.keeps_rule("what a leader was last told never goes back", news_moves_on)
  proved require kept_news_moves_on
}
