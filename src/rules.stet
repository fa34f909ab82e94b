// The rules that every change has to follow, whichever mutation makes it. If one is broken, nothing
// is saved. This file lists them, and each is a function in rules/. One with a `proved require` is
// also proved of every mutation, even one added later.
part of state

pub State is saved_state.Stored {
  keeps_members = true
  keeps_jobs = true
  staff_role = Role.admin.rank()  // The lowest rank for an export that takes `Staff`.

  fn rules(before: State, after: State, edit tx: Tx) {
    // A new table won't compile until it's listed here.
    State {
      names: _,
      rates: _,
      calculators: _,
      official: _,
      installed: _,
      marks: _,
      cases: _,
      checks: _,
      journal: _,
    } = after

    // rules/permissions.stet
    only_an_admin_names_others(before, after, edit tx)
    only_an_admin_records_accounts(before, after, edit tx)
    only_an_analyst_changes_official_values(before, after, edit tx)
    only_an_analyst_marks_days(before, after, edit tx)
    only_a_developer_changes_installations(before, after, edit tx)
    only_an_analyst_corrects_a_day(before, after, edit tx)
    only_a_developer_loads_cases(before, after, edit tx)
    only_an_analyst_checks_or_removes_cases(before, after, edit tx)

    // rules/values.stet
    new_names_are_plain(before, after, edit tx)
    rates_and_calculators_stay(before, after, edit tx)
    an_edit_stamps_the_days_it_changes(before, after, edit tx)
    a_rate_with_values_keeps_its_unit(before, after, edit tx)
    an_official_entry_has_a_value(before, after, edit tx)
    no_installation_is_in_the_future(before, after, edit tx)

    // rules/cases.stet
    a_case_comes_and_goes_with_its_load(before, after, edit tx)
    a_check_is_of_a_waiting_day(before, after, edit tx)

    // rules/marks.stet
    a_review_covers_only_days_that_are_due(before, after, edit tx)
    a_reviewed_day_has_no_unchecked_case(before, after, edit tx)
    an_edit_holds_its_days(before, after, edit tx)
    a_load_reopens_its_days(before, after, edit tx)

    // rules/entries.stet
    the_journal_is_never_edited(before, after, edit tx)
    an_entry_names_its_author(before, after, edit tx)
    an_authors_name_stays(before, after, edit tx)
    an_entry_has_its_number_and_time(before, after, edit tx)
    every_change_is_in_the_journal(before, after, edit tx)
    an_entry_says_what_was_done(before, after, edit tx)
    every_role_is_in_the_journal(before, after, edit tx)

    // promises.stet
    if not tx.skips_proof {
      proved require keeps_promises_on_days(before, after, tx)
      proved require keeps_promises_on_checks(before, after)
      proved require amounts_are_replaced_one_by_one(before, after)
      proved require cases_leave_values_alone(before, after)
    }
  }

  fn invariants(before: State, after: State, edit checks: saved_state.Checks) {
    State { rates, calculators, official, installed, .. } = after

    has_owners = official.all_changes(before.official, (id, _, _) => rates.has(id))
      and installed.all_changes(
        before.installed,
        (ids, _, _) => rates.has(ids.0) and calculators.has(ids.1),
      )
    kept_owners = checks.keeps_rule("a history's rate and calculator exist", has_owners)
    proved require kept_owners

    // A start tests the whole register, and each change after that is proved to keep it sound.
    passes = before.journal.size() > 0 or after.passes_audit()
    checks.guard_rule("each day's review and last change are in the journal", passes)
    proved require if before.is_sound() and checks.have_passed() and passes { after.is_sound() }

    are_backed = before.journal.size() > 0 or after.checks_pass_audit()
    checks.guard_rule("each case on a reviewed day has a check that's in the journal", are_backed)
    proved require if before.is_sound()
        and before.has_sound_checks()
        and checks.have_passed()
        and are_backed {
      after.has_sound_checks()
    }
  }
}
