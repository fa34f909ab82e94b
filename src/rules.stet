// The rules that every change has to follow, whichever mutation makes it. If one is broken, nothing
// is saved. A rule with a `proved require` is also proved of every mutation, even one added later.
part of state

pub State is saved_state.Stored {
  keeps_members = true
  keeps_jobs = true
  staff_role = Role.admin.rank()  // The lowest rank for an export that takes `Staff`.

  fn rules(before: State, after: State, edit tx: saved_state.Tx) {
    // A new table won't compile until it's listed here.
    State { names, rates, calculators, official, installed, marks, journal } = after

    // ## Who may change what
    only_own_name = names.all_changes(before.names, (member_id, _, _) => member_id == tx.user_id)
    tx.guard_rule(
      "only an admin can set someone else's name",
      only_own_name or tx.role >= Role.admin.rank(),
    )

    is_analyst = tx.role == Role.analyst.rank()
    same_official = rates.all_changes(before.rates, (_, _, _) => false)
      and official.all_changes(before.official, (_, _, _) => false)
    kept_official =
      tx.keeps_rule("only an analyst changes official values", is_analyst or same_official)
    proved require kept_official

    same_marks = marks.all_changes(before.marks, (_, _, _) => false)
    kept_marks = tx.keeps_rule("only an analyst marks days as reviewed", is_analyst or same_marks)
    proved require kept_marks

    is_developer = tx.role == Role.developer.rank()
    same_installed = calculators.all_changes(before.calculators, (_, _, _) => false)
      and installed.all_changes(before.installed, (_, _, _) => false)
    kept_installed =
      tx.keeps_rule("only a developer changes what's installed", is_developer or same_installed)
    proved require kept_installed

    // ## Values
    change = before.next_change()
    stamps_days = official.all_changes(
      before.official,
      (_, was, now) => is_revision(was, now, change),
    ) and installed.all_changes(before.installed, (_, was, now) => is_revision(was, now, change))
    kept_stamps = tx.keeps_rule("a correction reopens just the days that it changes", stamps_days)
    proved require kept_stamps

    keeps_units = rates.all_changes(before.rates, (id, was, now) => {
      was is none or was?.unit == now?.unit or not before.has_values(id)
    })

    kept_units = tx.keeps_rule("a rate with values keeps its unit", keeps_units)
    proved require kept_units

    is_in_the_past = installed.all_changes(before.installed, (_, was, now) => {
      now is some(saved)
        and saved.adds_nothing_after(was else History.blank(), office.today(tx.now))
    })

    kept_past = tx.keeps_rule("an installation isn't dated in the future", is_in_the_past)
    proved require kept_past

    // ## Reviews
    are_due = marks.all_changes(before.marks, (ids, _, now) => {
      comparison = before.comparison(Pair { rate: ids.0, calculator: ids.1 })
      today = office.today(tx.now).day_number()
      now is some(new_marks) and comparison.allows(new_marks, change, today)
    })

    kept_due = tx.keeps_rule("a review covers only past days that needed one", are_due)
    proved require kept_due

    // ## The journal
    only_adds = journal.all_old_rows(before.journal, _ => false)
    kept_entries = tx.keeps_rule("the journal is never edited", only_adds)
    proved require kept_entries

    is_signed = journal.all_new_values(before.journal, it => it.author_id, id => id == tx.user_id)
    kept_authors = tx.keeps_rule("a change is recorded under its author's name", is_signed)
    proved require kept_authors

    is_recorded =
      journal.size() > before.journal.size() or (same_official and same_installed and same_marks)
    kept_record = tx.keeps_rule("every change is in the journal", is_recorded)
    proved require kept_record
  }

  fn invariants(before: State, after: State, edit checks: saved_state.Checks) {
    State { rates, calculators, official, installed, .. } = after

    keeps_all = rates.all_changes(before.rates, (_, _, now) => now is not none)
      and calculators.all_changes(before.calculators, (_, _, now) => now is not none)
    checks.guard_rule("a rate or a calculator is never removed", keeps_all)

    has_owners = official.all_changes(before.official, (id, _, _) => rates.has(id))
      and installed.all_changes(
        before.installed,
        (ids, _, _) => rates.has(ids.0) and calculators.has(ids.1),
      )
    checks.guard_rule("a history's rate and calculator exist", has_owners)
  }
}

// A history is never removed, and a change stamps its number on just the days that it alters.
fn is_revision(was: History?, now: History?, change: ChangeNumber) -> Bool {
  now is some(after) and history.is_stamped(was else History.blank(), after, change)
}
