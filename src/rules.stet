// The rules that every change has to follow, whichever mutation makes it. If one is broken, nothing
// is saved. A rule with a `proved require` is also proved of every mutation, even one added later.
part of state

pub State is saved_state.Stored {
  keeps_members = true
  keeps_jobs = true
  staff_role = Role.admin.rank()  // The lowest rank for an export that takes `Staff`.

  fn rules(before: State, after: State, edit tx: saved_state.Tx) {
    // A new table won't compile until it's listed here.
    State { names, rates, calculators, official, installed, marks, cases, checks, journal } = after

    // ## Who may change what
    only_own_name = names.all_changes(before.names, (member_id, _, _) => member_id == tx.user_id)
    kept_names = tx.keeps_rule(
      "only an admin can set someone else's name",
      only_own_name or tx.role >= Role.admin.rank(),
    )
    proved require kept_names

    spares_accounts =
      journal.all_new_values(before.journal, it => it.event, event => event is not :account(_))
    kept_accounts = tx.keeps_rule(
      "only an admin records a change to an account",
      spares_accounts or tx.role >= Role.admin.rank(),
    )
    proved require kept_accounts

    is_analyst = tx.role == Role.analyst.rank()
    same_official = rates.all_changes(before.rates, (_, _, _) => false)
      and official.all_changes(before.official, (_, _, _) => false)
    kept_official =
      tx.keeps_rule("only an analyst changes official values", is_analyst or same_official)
    proved require kept_official

    // An edit, a load or a case's correction marks the days that it holds or reopens. Rules below
    // say which those are.
    (change, today) = (before.next_change(), office.today(tx.now))
    subject = journal.get(change)?.subject()
    event = journal.get(change)?.event
    only_follows = marks.all_changes(before.marks, (ids, _, _) => {
      installed.has(ids) and match subject {
        some(:official(rate)) => rate == ids.0
        some(:installed(pair)) => pair.ids() == ids
        some(:cases(calculator)) => calculator == ids.1 and event?.places_cases() == true
        else => false
      }
    })

    kept_marks = tx.keeps_rule("only an analyst marks days as reviewed", is_analyst or only_follows)
    proved require kept_marks

    is_developer = tx.role == Role.developer.rank()
    same_installed = calculators.all_changes(before.calculators, (_, _, _) => false)
      and installed.all_changes(before.installed, (_, _, _) => false)
    kept_installed =
      tx.keeps_rule("only a developer changes what's installed", is_developer or same_installed)
    proved require kept_installed

    // A correction moves a case and its checks to new keys. The rule about entries says just how.
    corrects_day = not journal.all_new_values(
      before.journal,
      it => it.event,
      told => told is not :day_corrected(_, _, _),
    )
    kept_days =
      tx.keeps_rule("only an analyst corrects a case's day", is_analyst or not corrects_day)
    proved require kept_days

    adds_no_cases = corrects_day or cases.all_changes(before.cases, (_, _, now) => now is none)
    kept_loads = tx.keeps_rule("only a developer loads cases", is_developer or adds_no_cases)
    proved require kept_loads

    same_checks = checks.all_changes(before.checks, (_, _, _) => false)
      and cases.all_old_rows(before.cases, _ => false)
    kept_checks =
      tx.keeps_rule("only an analyst checks a case or removes one", is_analyst or same_checks)
    proved require kept_checks

    // ## Names and folios
    // One that an earlier release saved may stay, and goes with its case to another day.
    are_plain = names.all_new_values(before.names, it => it, name => is_plain(name))
      and rates.all_new_values(before.rates, it => it.name, name => is_plain(name))
      and calculators.all_new_values(before.calculators, it => it.name, name => is_plain(name))
      and (corrects_day or cases.all_new_values(before.cases, it => it.folio, it => is_plain(it)))
    kept_plain = tx.keeps_rule("no new name or folio can turn text around", are_plain)
    proved require kept_plain

    // ## Values
    keeps_all = rates.all_changes(before.rates, (_, _, now) => now is not none)
      and calculators.all_changes(before.calculators, (_, _, now) => now is not none)
    kept_all = tx.keeps_rule("a rate or a calculator is never removed", keeps_all)
    proved require kept_all

    stamps_days = official.all_changes(
      before.official,
      (_, was, now) => is_revision(was, now, change),
    ) and installed.all_changes(before.installed, (_, was, now) => is_revision(was, now, change))
    kept_stamps = tx.keeps_rule("a correction reopens just the days that it changes", stamps_days)
    proved require kept_stamps

    keeps_units = rates.all_changes(before.rates, (id, was, now) => {
      was is none or was?.unit == now?.unit or not before.has_values(id)
    })

    kept_units = tx.keeps_rule("a rate with values keeps its unit", keeps_units)
    proved require kept_units

    have_values =
      journal.all_new_values(before.journal, it => it.event, told => not lacks_value(told))
    kept_values = tx.keeps_rule("an official entry has a value", have_values)
    proved require kept_values

    is_in_the_past = installed.all_changes(before.installed, (_, was, now) => {
      now is some(saved) and saved.adds_nothing_after(was else History.blank(), today)
    })

    kept_past = tx.keeps_rule("an installation isn't dated in the future", is_in_the_past)
    proved require kept_past

    // ## Reviews
    are_due = marks.all_changes(before.marks, (ids, _, now) => {
      comparison = before.comparison(Pair.of(ids))
      now is some(new_marks) and comparison.allows(new_marks, change, today.day_number())
    })

    kept_due =
      tx.keeps_rule("a review covers only past days that needed one", are_due or only_follows)
    proved require kept_due

    are_checked = journal.all_changes(before.journal, (_, _, now) => {
      (now?.subject(), now?.event) is not (some(:marks(pair)), some(:reviewed(first, last)))
        or before.count_unchecked_cases(pair, first.day_number(), last.day_number()) == 0
    })

    kept_checked = tx.keeps_rule("a day with an unchecked case isn't reviewed", are_checked)
    proved require kept_checked

    holds_days = match subject {
      some(:official(rate)) =>
        after.uses_of(rate).all(pair => holds_its_days(pair, before, after, today))
      some(:installed(pair)) => holds_its_days(pair, before, after, today)
      else => true
    }

    kept_holds = tx.keeps_rule("an edit holds just the wrong days that it should", holds_days)
    proved require kept_holds

    // ## Cases
    are_loaded = cases.all_changes(before.cases, (key, was, now) => match (was, now, event) {
      (none, some(case), some(:loaded(_))) => case.load == change and key.1 <= today.day_number()
      (some(case), none, some(:load_withdrawn(number, _))) => case.load == number
      (_, _, some(:day_corrected(_, _, day))) => day <= today
      else => false
    })

    kept_cases =
      tx.keeps_rule("a case comes and goes with its load, and isn't in the future", are_loaded)
    proved require kept_cases

    reopens_days = journal.all_changes(before.journal, (_, _, now) => {
      (now?.subject(), now?.event) is not (some(:cases(calculator)), some(:loaded(_)))
        or reopens_its_days(calculator, before, after)
    })

    kept_reopening =
      tx.keeps_rule("a load reopens just the reviewed days of its cases", reopens_days)
    proved require kept_reopening

    are_timely = if subject is some(:checks(pair)) {
      checks_waiting_days(pair, before, after, today)
    } else {
      corrects_day or checks.all_changes(before.checks, (key, _, now) => {
        now is none and event is some(:load_withdrawn(number, _)) and key.3 == number
      })
    }

    kept_timely = tx.keeps_rule(
      "a check is of a past day that's waiting, and only goes with its load",
      are_timely,
    )
    proved require kept_timely

    // ## The journal
    only_adds = journal.all_old_rows(before.journal, _ => false)
    kept_entries = tx.keeps_rule("the journal is never edited", only_adds)
    proved require kept_entries

    is_signed = journal.all_new_values(before.journal, it => it.author_id, id => id == tx.user_id)
    kept_authors = tx.keeps_rule("a change is recorded under its author's name", is_signed)
    proved require kept_authors

    // An entry is shown under the name that its author has now.
    spares_authors = names.all_changes(before.names, (member_id, was, now) => {
      was is none
        or was == now
        or not before.journal.all().any(row => row.value().author_id == member_id)
    })

    tx.guard_rule("an author's name is never changed or erased", spares_authors)

    is_numbered = journal.all_changes(before.journal, (number, _, entry) => {
      number == change and entry?.at == tx.now
    })

    kept_numbers = tx.keeps_rule("an entry has its change's number and time", is_numbered)
    proved require kept_numbers

    // A change edits only the row that its entry is about, apart from the days that it holds or
    // reopens.
    is_recorded = rates.all_changes(before.rates, (id, _, _) => subject == :rate(id))
      and calculators.all_changes(before.calculators, (id, _, _) => subject == :calculator(id))
      and official.all_changes(before.official, (id, _, _) => subject == :official(id))
      and installed.all_changes(
        before.installed,
        (ids, _, _) => subject == :installed(Pair.of(ids)),
      )
      and cases.all_changes(before.cases, (key, _, _) => subject == :cases(key.0))
      and (only_follows
        or marks.all_changes(before.marks, (ids, _, _) => subject == :marks(Pair.of(ids))))
    kept_record = tx.keeps_rule("every change is in the journal", is_recorded)
    proved require kept_record

    is_true = journal.all_changes(before.journal, (_, _, now) => {
      now is some(entry) and tells_what_happened(entry, before, after)
    })

    kept_truth = tx.keeps_rule("an entry says just what was done", is_true)
    proved require kept_truth

    // This one is only guarded, since a proof can't tell that a change begins with no new roles.
    records_roles = tx.members.new_roles().all(given => {
      event is some(:account(entry)) and entry.id == given.id and entry.role.rank() == given.role
    })

    tx.guard_rule("every role that's given is in the journal", records_roles)

    // ## What people then see, on every day of every pair
    if not tx.skips_proof {
      proved require if before.is_sound() { corrections_reopen_reviewed_days(before, after) }
      proved require if before.is_sound() { nothing_else_changes_a_standing(before, after) }
      proved require if before.is_sound() {
        only_a_review_closes_a_day(before, after, is_analyst, today.day_number())
      }

      proved require if before.is_sound() and not is_analyst {
        waiting_days_keep_waiting(before, after, today)
      }

      proved require if before.is_sound() and before.has_sound_checks() {
        changes_lapse_checks(before, after)
      }

      proved require if before.is_sound() and before.has_sound_checks() {
        lapses_keep_days_waiting(before, after)
      }

      proved require if before.is_sound() and before.has_sound_checks() {
        checks_stay_in_sight(before, after)
      }

      proved require amounts_are_replaced_one_by_one(before, after)
      proved require cases_leave_values_alone(before, after)
    }
  }

  fn invariants(before: State, after: State, edit checks: saved_state.Checks) {
    State { rates, calculators, official, installed, .. } = after

    has_owners = official.all_changes(before.official, (id, _, _) => rates.has(id))
      and installed.all_changes(
        before.installed,
        (ids, _, _) => rates.has(ids.0) and calculators.has(ids.1),
      )
    kept_owners = checks.keeps_rule("a history's rate and calculator exist", has_owners)
    proved require kept_owners

    // A start tests the whole register, and each change after that is proved to keep it sound.
    passes = before.journal.size() > 0 or after.passes_audit()
    checks.guard_rule("each day's review and last change are in the journal", passes)
    proved require if before.is_sound() and checks.have_passed() and passes { after.is_sound() }

    are_backed = before.journal.size() > 0 or after.checks_pass_audit()
    checks.guard_rule("each case on a reviewed day has a check that's in the journal", are_backed)
    proved require if before.is_sound()
        and before.has_sound_checks()
        and checks.have_passed()
        and are_backed {
      after.has_sound_checks()
    }
  }
}

fn is_plain(text: Str) -> Bool { not direction.has_control(text) }

// A history is never removed, and a change stamps its number on just the days that it alters.
fn is_revision(was: History?, now: History?, change: ChangeNumber) -> Bool {
  now is some(after) and history.is_stamped(was else History.blank(), after, change)
}

// The pair's marks are as they were, apart from the holds that its new values call for.
fn holds_its_days(pair: Pair, before: State, after: State, today: Date) -> Bool {
  claim result == has_its_holds(pair, before, after, today)

  now = after.comparison(pair)
  now.marks.agrees_with(before.marks_with_holds(pair, now.official, now.installed, today))
}

pub spec fn has_its_holds(pair: Pair, before: State, after: State, today: Date) -> Bool {
  now = after.comparison(pair)
  every day: Day {
    is_held = before.would_hold(pair, now.official, now.installed, today, day)
    after.mark_on(pair, day)
      == if is_held { :held(before.next_change()) } else { before.mark_on(pair, day) }
  }
}

fn reopens_its_days(calculator: CalculatorId, before: State, after: State) -> Bool {
  claim result
    == every pair in after.uses_in(calculator) { has_its_reopenings(pair, before, after) }

  change = before.next_change()
  loaded_days = after.days_loaded_by(calculator, change)
  after.uses_in(calculator).all(pair => {
    after.comparison(pair).marks
      .agrees_with(before.comparison(pair).reopened_on(loaded_days, change))
  })
}

pub spec fn has_its_reopenings(pair: Pair, before: State, after: State) -> Bool {
  change = before.next_change()
  every day: Day {
    is_reopened = after.has_loaded(pair.calculator, change, day)
      and before.comparison(pair).on(day).standing is :reviewed(_)
    after.mark_on(pair, day)
      == if is_reopened { :reopened(change) } else { before.mark_on(pair, day) }
  }
}

// Each check that has changed is this pair's, and bears this change's number.
fn checks_waiting_days(pair: Pair, before: State, after: State, today: Date) -> Bool {
  comparison = before.comparison(pair)
  after.checks.all_changes(before.checks, ((rate, calculator, day, _, _), _, now) => {
    Pair { rate, calculator } == pair
      and now?.number == before.next_change()
      and day < today.day_number()
      and comparison.finding_on(day).needs_review()
  })
}

// Only a calculator can stop having a value, and a report would panic on such an official entry.
fn lacks_value(event: Event) -> Bool {
  event is :official(:add(entry) | :correct(_, entry)) and entry.value is none
}

// Doing what the entry says to the row as it was gives the row as it is.
fn tells_what_happened(entry: Change, before: State, after: State) -> Bool {
  change = before.next_change()
  subject = entry.subject() else return false
  match (subject, entry.event) {
    (:rate(id), :rate(was, now)) => before.rates.get(id) == was and after.rates.get(id) == now
    (:calculator(id), :calculator(was, now)) =>
      before.calculators.get(id) == was and after.calculators.get(id) == now
    (:official(id), :official(revision)) => {
      was = before.official_of(id)
      was.fits(revision) and after.official.get(id) == was.revised(revision, change)
    }
    (:installed(pair), :installed(revision)) => {
      was = before.comparison(pair).installed
      was.fits(revision) and after.installed.get(pair.ids()) == was.revised(revision, change)
    }
    (:marks(pair), :reviewed(first, last) | :taken_back(first, last)) => {
      standing: Standing = if entry.event is :reviewed(_, _) {
        :reviewed(change)
      } else {
        :reopened(change)
      }

      first <= last
        and after.marks.get(pair.ids())
          == before.comparison(pair).marked(first.day_number(), last.day_number(), standing)
    }
    (:cases(_), :loaded(load)) =>
      load.count > 0 and after.cases.size() == before.cases.size() + load.count
    (:cases(calculator), :load_withdrawn(number, load)) =>
      before.journal.get(number)?.event == :loaded(load) and after.has_none_of(calculator, number)
    (:cases(calculator), :day_corrected(folio, was, now)) => {
      (key, case) = before.find_case(calculator, was, folio) else return false
      is_exact_correction(key, case, now.day_number(), before, after)
    }
    (:checks(pair), :checked(folio, day, outcome)) => {
      (key, case) = before.find_case(pair.calculator, day, folio) else return false
      checked = check_key(pair.rate, key, case)
      after.checks.get(checked) == Check { outcome, number: change }
        and after.checks.all_changes(before.checks, (changed, _, _) => changed == checked)
    }
    (:checks(pair), :checked_rest(_, first, last)) => {
      comparison = before.comparison(pair)
      after.checks.all_changes(before.checks, (key, was, now) => {
        first.day_number() <= key.2 <= last.day_number()
          and now?.outcome == :no_change
          and (was is not some(replaced)
            or not (replaced.stands(comparison, key.2) or replaced.has_amount()))
      })
    }
    (:account(id), :account(told)) =>
      told.name == (after.names.get(id) else before.names.get(id) else "")
    else => false
  }
}
