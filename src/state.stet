// What the server saves, and the rules that it follows. Rows are held in memory, and each change is
// synced to a log on disk before the reply is sent.
import time { Date }
import server/members
import server/private_rows { Private }
import server/saved_state
import server/store
import ../share/holdings { Holding }
import ../share/posting { Closure, Posting, StandingTerms, posting_of }
import ../share/terrain { Stretch }
import ./calendar
import ./roles
import ./roles { Role }
import ./walk { Walk }
import ./walk_rules

part state_rules

// A form shows the message that follows each `where`.
pub type UserName = Text
  where not it.is_blank() and it.char_count() <= 100, "Enter a name of up to 100 characters."

pub type GateNote = Text where it.char_count() <= 500, "Keep the note to 500 characters."

// How many of their asks, or of their mails to one person, a leader has used on the last day that
// they used one.
pub data Tally { day: Date, count: Int }

// Returns none if the day's limit has been reached.
pub fn count_one_more(tally: Tally?, day: Date, limit: Int) -> Tally? {
  so_far = if tally is some(last) and last.day == day { last.count } else { 0 }
  if so_far < limit { Tally { day, count: so_far + 1 } } else { none }
}

// Where a mail stands among those that a leader gets about one walk. `revision` is the walk's. The
// time orders what an older release queued, which has none. Of one change's mails, the leader's own
// comes after any that they get as a secretary or a landholder.
pub data Turn { revision: Int, queued_at: Moment, is_for_leader: Bool }
pub Turn is Ordered

// The note's owner is the landholder who set the terms.
pub data Standing { terms: StandingTerms, note: Private<GateNote> }

pub type State {
  // By user id. Show these to others, and not email addresses.
  pub names: store.Table<Text, UserName> = store.Table(),
  // The id of whoever answers for a holding, by the holding's name.
  pub holders: store.Table<Text, Text> = store.Table(),
  pub walks: store.Table<Text, Walk, store.InMemory, WalkIndexes> = store.Table(),  // by id
  // By the walk's id and the stretch's name. A note's owner is the landholder who wrote it.
  pub gate_notes: store.Table<(Text, Text), Private<GateNote>> = store.Table(),
  pub tallies: store.Table<Text, Tally> = store.Table(),           // by the leader's id
  pub standing: store.Table<Text, Standing> = store.Table(),       // by the stretch's name
  pub closures: store.Table<Text, List<Closure>> = store.Table(),  // by the stretch's name
  // The days that have been declined, by the stretch's name and the leader's id.
  pub refusals: store.Table<(Text, Text), List<Date>> = store.Table(),
  // Older releases kept a refusal only on its walk, so the first start copies those to `refusals`.
  pub has_copied_refusals: Bool = false,
  // By the leader's id and the recipient's.
  pub mail_tallies: store.Table<(Text, Text), Tally> = store.Table(),
  // The latest news that has gone to a walk's leader, by the walk's id.
  pub last_told: store.Table<Text, Turn> = store.Table(),
}

pub State is store.Tables

pub data WalkIndexes { leader: store.Index<Text>, holding: store.Index<Text> }

pub WalkIndexes is store.Indexes<Text, Walk> {
  fn add_keys(edit self, _id: Text, saved: Walk) {
    @leader.add(saved.leader_id)
    asked = saved.crossings + saved.dropped
    for holding in Holding.all {
      if asked.any(it => it.ask.stretch.holding == holding) { @holding.add(holding.name) }
    }
  }
}

pub const database = saved_state.Database<State>.new()

// Users sign in with an email address that they've shown is theirs. Their session is in a cookie.
pub const store_options: saved_state.Options = saved_state.Options {
  members: members.Options {
    token_transport: :cookie,
    names: :confirmed_emails,
    // This lets a secretary who leaves be removed by another.
    top_role: Role.secretary.rank(),
  },
}

pub State is saved_state.Stored {
  keeps_members = true
  keeps_jobs = true
  staff_role = Role.secretary.rank()  // The lowest rank for an export that takes `Staff`.

  // This runs after every change, whichever mutation or job made it. If a rule is broken,
  // nothing is saved.
  fn rules(before: State, after: State, edit tx: saved_state.Tx) {
    // A new field won't compile until it's listed here. Give it a rule too.
    State {
      names,
      holders,
      walks: _,
      gate_notes: _,
      tallies: _,
      standing: _,
      closures: _,
      refusals: _,
      has_copied_refusals: _,
      mail_tallies: _,
      last_told: _,
    } = after

    is_secretary = roles.is_secretary(tx.role)

    // No number in NOTES.md.
    only_own_name = names.all_changes(before.names, (member_id, _, _) => member_id == tx.user_id)
    kept_only_own_name =
      tx.keeps_rule("only the secretary sets someone else's name", only_own_name or is_secretary)
    proved require kept_only_own_name

    // Rule 12 of NOTES.md.
    named_by_secretary = holders.all_changes(before.holders, (_, _, _) => is_secretary)
    kept_named_by_secretary =
      tx.keeps_rule("only the secretary says who answers for a holding", named_by_secretary)
    proved require kept_named_by_secretary

    // The rest are in state_rules.stet. Keep at least one here, since a function only passes its
    // helpers' `proved require` lines on to each mutation if it has one of its own.
    check_changes_of_hands(before, after, edit tx)
    check_plans(before, after, edit tx)
    check_answers(before, after, edit tx)
    check_stages(before, after, edit tx)
    check_history(before, after, edit tx)
    check_gate_notes(before, after, edit tx)
    check_postings(before, after, edit tx)
    check_refusals(before, after, edit tx)
    check_limits_and_mail(before, after, edit tx)
  }
}

pub fn State.holder_of(self, holding: Holding) -> Text? { @holders.get(holding.name) }

pub fn State.is_holder(self, user_id: Str, holding: Holding) -> Bool {
  @holder_of(holding) is some(holder_id) and holder_id == user_id
}

pub fn State.land_of(self, user_id: Str) -> List<Holding> {
  claim every holding: Holding { result.has(holding) == @is_holder(user_id, holding) }

  var land = List<Holding>()
  for holding in Holding.all {
    if @is_holder(user_id, holding) { land.push(holding) }
  }

  land
}

pub fn State.declined_days(self, leader_id: Text, stretch: Stretch) -> List<Date> {
  @refusals.get((stretch.name, leader_id)) else []
}

pub fn State.closures_of(self, stretch: Stretch) -> List<Closure> {
  @closures.get(stretch.name) else []
}

pub fn State.posting_for(self, leader_id: Text, stretch: Stretch) -> Posting {
  Posting {
    stretch,
    terms: @standing.get(stretch.name)?.terms,
    closures: @closures_of(stretch),
    declined_days: @declined_days(leader_id, stretch),
  }
}

pub fn State.postings_for(self, leader_id: Text) -> List<Posting> {
  claim every stretch: Stretch {
    posting_of(result, stretch) == @posting_for(leader_id, stretch)
  }

  Stretch.all.map(stretch => @posting_for(leader_id, stretch))
}
