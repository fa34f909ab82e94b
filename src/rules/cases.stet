// The rules about how cases and their checks come and go.
part of state

// It may also be corrected to a day that has come, as `is_exact_correction` says.
fn a_case_comes_and_goes_with_its_load(before: State, after: State, edit tx: Tx) {
  (change, today) = (before.next_change(), office.today(tx.now))
  event = after.journal.get(change)?.event
  are_loaded = after.cases.all_changes(before.cases, (key, was, now) => match (was, now, event) {
    (none, some(case), some(:loaded(_))) => case.load == change and key.1 <= today.day_number()
    (some(case), none, some(:load_withdrawn(number, _))) => case.load == number
    (_, _, some(:day_corrected(_, _, day))) => day <= today
    else => false
  })

  kept = tx.keeps_rule("a case comes and goes with its load, and isn't in the future", are_loaded)
  proved require kept
}

// Correcting a case's day moves or removes its checks too, as `is_exact_correction` says.
fn a_check_is_of_a_waiting_day(before: State, after: State, edit tx: Tx) {
  entry = after.journal.get(before.next_change())
  are_timely = if entry?.subject() is some(:checks(pair)) {
    checks_waiting_days(pair, before, after, office.today(tx.now))
  } else {
    corrects_a_day(before, after) or after.checks.all_changes(before.checks, (key, _, now) => {
      now is none and entry?.event is some(:load_withdrawn(number, _)) and load_of(key) == number
    })
  }

  kept = tx.keeps_rule(
    "a check is of a past day that's waiting, and only goes with its load",
    are_timely,
  )
  proved require kept
}

// Each check that has changed is this pair's, and bears this change's number.
fn checks_waiting_days(pair: Pair, before: State, after: State, today: Date) -> Bool {
  comparison = before.comparison(pair)
  after.checks.all_changes(before.checks, (key, _, now) => {
    day = day_of(key)
    pair_of(key) == pair
      and now?.number == before.next_change()
      and day < today.day_number()
      and comparison.finding_on(day).needs_review()
  })
}
