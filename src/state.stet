// What the server saves, and the rules that every change has to follow.
import unicode
import server/members
import server/saved_state
import server/store
import ../share/amounts { Unit }
import ./roles { Role }

pub type RateId = distinct Text

// A form shows the message that follows each `where`.
pub type UserName = Text
  where not it.is_blank() and it.char_count() <= 100, "Enter a name of up to 100 characters."

pub type Name = Text
  where not it.is_blank() and it.char_count() <= 80, "Enter a name of up to 80 characters."

pub type Description = Text where it.char_count() <= 500, "Keep this to 500 characters."

// A rate or a limit that calculators use, such as the general rate of IVA.
pub data Rate { name: Name, unit: Unit, description: Description }

pub data RateIndexes { name: store.Index<Text> }

pub RateIndexes is store.Indexes<RateId, Rate> {
  fn add_keys(edit self, _id: RateId, rate: Rate) { @name.add_unique(unicode.name_key(rate.name)) }
}

// Everyone who has been invited may read all of these rows, so none of them is private.
pub type State {
  // By user id. Show these to others, and not email addresses.
  pub names: store.Table<Text, UserName> = store.Table(),
  pub rates: store.Table<RateId, Rate, store.InMemory, RateIndexes> = store.Table(),
}

pub State is store.Tables

pub const database = saved_state.Database<State>.new()

// Users sign in with an email address that they've shown is theirs. Their session is in a cookie.
pub const store_options: saved_state.Options = saved_state.Options {
  members: members.Options {
    token_transport: :cookie,
    names: :confirmed_emails,
    // So that an admin who leaves can be removed by another. Any admin can then demote or disable
    // the rest.
    top_role: Role.admin.rank(),
  },
}

pub State is saved_state.Stored {
  keeps_members = true
  keeps_jobs = true
  staff_role = Role.admin.rank()  // The lowest rank for an export that takes `Staff`.

  // This runs after every change. If a rule is broken, nothing is saved. A rule that has a
  // `proved require` is also proved of every mutation, including any that's added later.
  fn rules(before: State, after: State, edit tx: saved_state.Tx) {
    State { names, rates } = after
    is_analyst = tx.role == Role.analyst.rank()

    only_own_name = names.all_changes(before.names, (member_id, _, _) => member_id == tx.user_id)
    tx.guard_rule(
      "only an admin can set someone else's name",
      only_own_name or tx.role >= Role.admin.rank(),
    )

    kept_official = tx.keeps_rule(
      "only an analyst changes rates",
      rates.all_changes(before.rates, (_, _, _) => is_analyst),
    )
    proved require kept_official
  }
}
