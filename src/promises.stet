// What people can count on after any change, on every day of every pair. README.md's list of what's
// proved rests on these statements. None of them runs: `State.rules` has each one proved.
part of state

// The store asks these four of every change: the first two in `State.invariants`, and the others in
// `State.rules`. They're too large to prove of a whole mutation that holds or reopens days, so each
// of those writes in a `save` that claims all four. Keep the order of its claims, since each proof
// uses the ones above it.

pub spec fn stays_sound(before: State, after: State) -> Bool {
  if before.is_sound() { after.is_sound() }
}

pub spec fn checks_stay_sound(before: State, after: State) -> Bool {
  if before.is_sound() and before.has_sound_checks() { after.has_sound_checks() }
}

pub spec fn keeps_promises_on_days(before: State, after: State, tx: Tx) -> Bool {
  today = office.today(tx.now)
  if before.is_sound() {
    corrections_reopen_reviewed_days(before, after)
      and nothing_else_changes_a_standing(before, after)
      and only_a_review_closes_a_day(before, after, is_analyst(tx), today.day_number())
      and (is_analyst(tx) or waiting_days_keep_waiting(before, after, today))
  }
}

pub spec fn keeps_promises_on_checks(before: State, after: State) -> Bool {
  if before.is_sound() and before.has_sound_checks() {
    changes_lapse_checks(before, after)
      and lapses_keep_days_waiting(before, after)
      and checks_stay_in_sight(before, after)
  }
}

// A reviewed day whose official or installed value changes is reopened, by this very change.
spec fn corrections_reopen_reviewed_days(before: State, after: State) -> Bool {
  every pair: Pair, day: DayNumber {
    (was, now) = (before.comparison(pair).on(day), after.comparison(pair).on(day))
    if was.standing is :reviewed(_) and not now.has_values_of(was) {
      now.standing == :reopened(before.next_change())
    }
  }
}

// A day that keeps its values keeps its standing, unless this change reviews it, takes its review
// back or puts a case on it.
spec fn nothing_else_changes_a_standing(before: State, after: State) -> Bool {
  every pair: Pair, day: DayNumber {
    (was, now) = (before.comparison(pair).on(day), after.comparison(pair).on(day))
    if now.has_values_of(was) and now.standing != was.standing {
      now.standing is :reviewed(number) | :reopened(number) | :held(number)
        and number == before.next_change()
        and after.explains_mark(pair, now.standing, day)
        and if now.standing is :held(_) {
          after.journal.row(number)?.event is some(:day_corrected(_, _, _))
        }
    }
  }
}

// A day that isn't reviewed stays that way, even if an old value is put back, until an analyst
// reviews it. It has to be over and waiting, and their review counts from that moment. Nothing else
// ends a hold, or changes the edit that it names.
spec fn only_a_review_closes_a_day(
  before: State,
  after: State,
  is_analyst: Bool,
  today: Day,
) -> Bool {
  every pair: Pair, day: DayNumber {
    (was, now) = (before.comparison(pair).on(day), after.comparison(pair).on(day))
    match now.standing {
      :unreviewed => was.standing is :unreviewed
      :held(number) => was.standing == now.standing
        or (was.standing is :unreviewed and number == before.next_change())
      :reopened(_) => was.standing is :reviewed(_) | :reopened(_)
      :reviewed(number) => now.has_values_of(was)
        and (was.standing == now.standing
          or (is_analyst
            and number == before.next_change()
            and day < today
            and before.comparison(pair).is_open_on(day)))
    }
  }
}

// A past day that's waiting for review still is. The one exception is a day that was only listed
// for being wrong, and whose installed value had already been set or changed today.
spec fn waiting_days_keep_waiting(before: State, after: State, today: Date) -> Bool {
  every pair: Pair, day: DayNumber {
    was = before.comparison(pair)
    if first_day <= day < today.day_number() and was.is_open_on(day) {
      after.comparison(pair).is_open_on(day)
        or (was.on(day).standing is :unreviewed
          and before.journal.row(was.installed.last_changed.on(day)) is some(entry)
          and office.today(entry.at) == today)
    }
  }
}

// A check that this change leaves alone stands just if it did before, and its day keeps its values.
// So putting an old value back doesn't revive one.
spec fn changes_lapse_checks(before: State, after: State) -> Bool {
  every key: CheckKey {
    (pair, day) = (pair_of(key), day_of(key))
    (was, now) = (before.comparison(pair), after.comparison(pair))
    if before.checks.row(key) is some(check) {
      check.stands(now, day) == (check.stands(was, day) and now.on(day).has_values_of(was.on(day)))
    }
  }
}

// Money may already have moved, so nobody's edit hides a day that has a check.
spec fn lapses_keep_days_waiting(before: State, after: State) -> Bool {
  every pair: Pair, day: DayNumber {
    (was, now) = (before.comparison(pair), after.comparison(pair))
    if before.has_check(pair, day) and not now.on(day).has_values_of(was.on(day)) {
      now.is_open_on(day)
    }
  }
}

// People only see a check while its day is listed. So no change puts one on any other day, or takes
// the day of one off the list, even if it has lapsed. An earlier release may have hidden some.
spec fn checks_stay_in_sight(before: State, after: State) -> Bool {
  every key: CheckKey {
    (pair, day) = (pair_of(key), day_of(key))
    was_hidden =
      before.checks.row(key) is not none and not before.comparison(pair).is_listed_on(day)
    if after.checks.row(key) is not none and not was_hidden {
      after.comparison(pair).is_listed_on(day)
    }
  }
}

// While a case stays on its day, it keeps its refund or its charge, standing or lapsed, unless this
// change is a check of that one case for that rate.
spec fn amounts_are_replaced_one_by_one(before: State, after: State) -> Bool {
  every rate: RateId, key: CaseKey {
    if before.cases.row(key) is some(was)
        and after.cases.row(key) is some(now)
        and before.check_of(rate, key, was) is some(check)
        and check.outcome is :refund(_) | :charge(_)
        and after.check_of(rate, key, now) != check {
      after.journal.row(before.next_change()) is some(entry)
        and entry.rate == rate
        and entry.calculator == key.0
        and entry.event is :checked(folio, day, _)
        and before.find_case(key.0, day, folio) == (key, was)
    }
  }
}

// A change that adds or removes a case never changes which days are wrong.
spec fn cases_leave_values_alone(before: State, after: State) -> Bool {
  (every key: CaseKey { after.cases.row(key) == before.cases.row(key) })
    or every pair: Pair, day: DayNumber {
      after.comparison(pair).on(day).has_values_of(before.comparison(pair).on(day))
    }
}
