// The rules about the journal.
part of state

fn the_journal_is_never_edited(before: State, after: State, edit tx: Tx) {
  only_adds = after.journal.all_old_rows(before.journal, _ => false)
  kept = tx.keeps_rule("the journal is never edited", only_adds)
  proved require kept
}

fn an_entry_names_its_author(before: State, after: State, edit tx: Tx) {
  is_signed =
    after.journal.all_new_values(before.journal, it => it.author_id, id => id == tx.user_id)
  kept = tx.keeps_rule("a change is recorded under its author's name", is_signed)
  proved require kept
}

// An entry is shown under the name that its author has now. This rule is guarded, and not proved.
fn an_authors_name_stays(before: State, after: State, edit tx: Tx) {
  spares_authors = after.names.all_changes(before.names, (member_id, was, now) => {
    was is none
      or was == now
      or not before.journal.all().any(row => row.value().author_id == member_id)
  })

  tx.guard_rule("an author's name is never changed or erased", spares_authors)
}

fn an_entry_has_its_number_and_time(before: State, after: State, edit tx: Tx) {
  is_numbered = after.journal.all_changes(before.journal, (number, _, entry) => {
    number == before.next_change() and entry?.at == tx.now
  })

  kept = tx.keeps_rule("an entry has its change's number and time", is_numbered)
  proved require kept
}

// A change edits only the row that its entry is about, apart from the days that it holds or
// reopens. `a_check_is_of_a_waiting_day` ties each check to its entry.
fn every_change_is_in_the_journal(before: State, after: State, edit tx: Tx) {
  subject = after.journal.get(before.next_change())?.subject()
  is_recorded = after.rates.all_changes(before.rates, (id, _, _) => subject == :rate(id))
    and after.calculators.all_changes(before.calculators, (id, _, _) => subject == :calculator(id))
    and after.official.all_changes(before.official, (id, _, _) => subject == :official(id))
    and after.installed.all_changes(
      before.installed,
      (ids, _, _) => subject == :installed(Pair.of(ids)),
    )
    and after.cases.all_changes(before.cases, (key, _, _) => subject == :cases(key.0))
    and (marks_are_side_effects(before, after)
      or after.marks.all_changes(before.marks, (ids, _, _) => subject == :marks(Pair.of(ids))))
  kept = tx.keeps_rule("every change is in the journal", is_recorded)
  proved require kept
}

fn an_entry_says_what_was_done(before: State, after: State, edit tx: Tx) {
  is_true = after.journal.all_changes(before.journal, (_, _, now) => {
    now is some(entry) and tells_what_happened(entry, before, after)
  })

  kept = tx.keeps_rule("an entry says just what was done", is_true)
  proved require kept
}

// Doing what the entry says to the row as it was gives the row as it is.
fn tells_what_happened(entry: Change, before: State, after: State) -> Bool {
  change = before.next_change()
  subject = entry.subject() else return false
  match (subject, entry.event) {
    (:rate(id), :rate(was, now)) => before.rates.get(id) == was and after.rates.get(id) == now
    (:calculator(id), :calculator(was, now)) =>
      before.calculators.get(id) == was and after.calculators.get(id) == now
    (:official(id), :official(revision)) => {
      was = before.official_of(id)
      was.fits(revision) and after.official.get(id) == was.revised(revision, change)
    }
    (:installed(pair), :installed(revision)) => {
      was = before.comparison(pair).installed
      was.fits(revision) and after.installed.get(pair.ids()) == was.revised(revision, change)
    }
    (:marks(pair), :reviewed(first, last) | :taken_back(first, last)) => {
      standing: Standing = if entry.event is :reviewed(_, _) {
        :reviewed(change)
      } else {
        :reopened(change)
      }

      first <= last
        and after.marks.get(pair.ids())
          == before.comparison(pair).marked(first.day_number(), last.day_number(), standing)
    }
    (:cases(_), :loaded(load)) =>
      load.count > 0 and after.cases.size() == before.cases.size() + load.count
    (:cases(calculator), :load_withdrawn(number, load)) =>
      before.journal.get(number)?.event == :loaded(load) and after.has_none_of(calculator, number)
    (:cases(calculator), :day_corrected(folio, was, now)) => {
      (key, case) = before.find_case(calculator, was, folio) else return false
      is_exact_correction(key, case, now.day_number(), before, after)
    }
    (:checks(pair), :checked(folio, day, outcome)) => {
      (key, case) = before.find_case(pair.calculator, day, folio) else return false
      checked = own_key(pair.rate, key, case)
      after.checks.get(checked) == Check { outcome, number: change }
        and after.checks.all_changes(before.checks, (changed, _, _) => changed == checked)
    }
    (:checks(pair), :checked_rest(_, first, last)) => {
      comparison = before.comparison(pair)
      after.checks.all_changes(before.checks, (key, was, now) => {
        first.day_number() <= day_of(key) <= last.day_number()
          and now?.outcome == :no_change
          and (was is not some(replaced)
            or not (replaced.stands(comparison, day_of(key)) or replaced.has_amount()))
      })
    }
    (:account(id), :account(told)) =>
      told.name == (after.names.get(id) else before.names.get(id) else "")
    else => false
  }
}

// This one is only guarded, since a proof can't tell that a change begins with no new roles.
fn every_role_is_in_the_journal(before: State, after: State, edit tx: Tx) {
  event = after.journal.get(before.next_change())?.event
  records_roles = tx.members.new_roles().all(given => {
    event is some(:account(entry)) and entry.id == given.id and entry.role.rank() == given.role
  })

  tx.guard_rule("every role that's given is in the journal", records_roles)
}
