// The rules that every change has to follow, whichever mutation makes it. If one is broken, nothing
// is saved. A rule with a `proved require` is also proved of every mutation, even one added later.
part of state

pub State is saved_state.Stored {
  keeps_members = true
  keeps_jobs = true
  staff_role = Role.admin.rank()  // The lowest rank for an export that takes `Staff`.

  fn rules(before: State, after: State, edit tx: saved_state.Tx) {
    // A new table won't compile until it's listed here.
    State { names, rates, journal } = after

    // ## Who may change what
    only_own_name = names.all_changes(before.names, (member_id, _, _) => member_id == tx.user_id)
    tx.guard_rule(
      "only an admin can set someone else's name",
      only_own_name or tx.role >= Role.admin.rank(),
    )

    is_analyst = tx.role == Role.analyst.rank()
    keeps_official = rates.all_changes(before.rates, (_, _, _) => false)
    kept_official = tx.keeps_rule("only an analyst changes rates", is_analyst or keeps_official)
    proved require kept_official

    // ## The journal
    only_adds = journal.all_old_rows(before.journal, _ => false)
    kept_entries = tx.keeps_rule("the journal is never edited", only_adds)
    proved require kept_entries

    is_signed = journal.all_new_values(before.journal, it => it.author_id, id => id == tx.user_id)
    kept_authors = tx.keeps_rule("a change is recorded under its author's name", is_signed)
    proved require kept_authors

    is_recorded = journal.size() > before.journal.size() or keeps_official
    kept_record = tx.keeps_rule("every change is in the journal", is_recorded)
    proved require kept_record
  }
}
