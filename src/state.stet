// What the server saves, and the rules that it follows. Rows are held in memory, and each change is
// synced to a log on disk before the reply is sent.
import server/members
import server/saved_state
import server/store
import ../share/holdings { Holding }
import ./roles
import ./roles { Role }

// A form shows the message that follows each `where`.
pub type UserName = Text
  where not it.is_blank() and it.char_count() <= 100, "Enter a name of up to 100 characters."

pub type State {
  // By user id. Show these to others, and not email addresses.
  pub names: store.Table<Text, UserName> = store.Table(),
  // The id of whoever answers for a holding, by the holding's name.
  pub holders: store.Table<Text, Text> = store.Table(),
}

pub State is store.Tables

pub const database = saved_state.Database<State>.new()

// Users sign in with an email address that they've shown is theirs. Their session is in a cookie.
pub const store_options: saved_state.Options = saved_state.Options {
  members: members.Options {
    token_transport: :cookie,
    names: :confirmed_emails,
    // This lets a secretary who leaves be removed by another.
    top_role: Role.secretary.rank(),
  },
}

pub State is saved_state.Stored {
  keeps_members = true
  keeps_jobs = true
  staff_role = Role.secretary.rank()  // The lowest rank for an export that takes `Staff`.

  // This runs after every change, whichever mutation, job or sign-up made it. If a rule is broken,
  // nothing is saved.
  fn rules(before: State, after: State, edit tx: saved_state.Tx) {
    State { names, holders } = after
    is_secretary = roles.is_secretary(tx.role)

    only_own_name = names.all_changes(before.names, (member_id, _, _) => member_id == tx.user_id)
    tx.guard_rule("only the secretary sets someone else's name", only_own_name or is_secretary)

    named_by_secretary = holders.all_changes(before.holders, (_, _, _) => is_secretary)
    tx.guard_rule("only the secretary says who answers for a holding", named_by_secretary)
  }
}

pub fn State.holder_of(self, holding: Holding) -> Text? { @holders.get(holding.name) }

pub fn State.is_holder(self, user_id: Str, holding: Holding) -> Bool {
  @holder_of(holding) is some(holder_id) and holder_id == user_id
}
