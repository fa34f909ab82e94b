// Who may change what. access.stet refuses such requests first, and says why.
part of state

fn only_an_admin_names_others(before: State, after: State, edit tx: Tx) {
  only_own_name = after.names.all_changes(before.names, (id, _, _) => id == tx.user_id)
  kept = tx.keeps_rule(
    "only an admin can set someone else's name",
    only_own_name or tx.role >= Role.admin.rank(),
  )
  proved require kept
}

fn only_an_admin_records_accounts(before: State, after: State, edit tx: Tx) {
  spares_accounts =
    after.journal.all_new_values(before.journal, it => it.event, event => event is not :account(_))
  kept = tx.keeps_rule(
    "only an admin records a change to an account",
    spares_accounts or tx.role >= Role.admin.rank(),
  )
  proved require kept
}

fn only_an_analyst_changes_official_values(before: State, after: State, edit tx: Tx) {
  is_same = after.rates.all_changes(before.rates, (_, _, _) => false)
    and after.official.all_changes(before.official, (_, _, _) => false)
  kept = tx.keeps_rule("only an analyst changes official values", is_analyst(tx) or is_same)
  proved require kept
}

// Someone else's edit or load can still hold or reopen days.
fn only_an_analyst_marks_days(before: State, after: State, edit tx: Tx) {
  is_allowed = is_analyst(tx) or marks_are_side_effects(before, after)
  kept = tx.keeps_rule("only an analyst marks days as reviewed", is_allowed)
  proved require kept
}

fn only_a_developer_changes_installations(before: State, after: State, edit tx: Tx) {
  is_same = after.calculators.all_changes(before.calculators, (_, _, _) => false)
    and after.installed.all_changes(before.installed, (_, _, _) => false)
  kept = tx.keeps_rule("only a developer changes what's installed", is_developer(tx) or is_same)
  proved require kept
}

fn only_an_analyst_corrects_a_day(before: State, after: State, edit tx: Tx) {
  is_allowed = is_analyst(tx) or not corrects_a_day(before, after)
  kept = tx.keeps_rule("only an analyst corrects a case's day", is_allowed)
  proved require kept
}

// A case whose day is corrected gets a new row, but isn't a new case.
fn only_a_developer_loads_cases(before: State, after: State, edit tx: Tx) {
  adds_no_cases = corrects_a_day(before, after)
    or after.cases.all_changes(before.cases, (_, _, now) => now is none)
  kept = tx.keeps_rule("only a developer loads cases", is_developer(tx) or adds_no_cases)
  proved require kept
}

fn only_an_analyst_checks_or_removes_cases(before: State, after: State, edit tx: Tx) {
  is_same = after.checks.all_changes(before.checks, (_, _, _) => false)
    and after.cases.all_old_rows(before.cases, _ => false)
  kept = tx.keeps_rule("only an analyst checks a case or removes one", is_analyst(tx) or is_same)
  proved require kept
}

fn is_analyst(tx: Tx) -> Bool { tx.role == Role.analyst.rank() }

fn is_developer(tx: Tx) -> Bool { tx.role == Role.developer.rank() }
