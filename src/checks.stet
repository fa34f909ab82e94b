// An analyst's word on what a wrong rate did to a case.
import calls { Seen }
import time { Date }
import server/backend { Tx }
import ./access
import ./cases { AffectedCase, Drawn }
import ./history { ChangeNumber }
import ./journal
import ./office
import ./reports { Stretch }
import ./reviews
import ./state
import ./state { CaseKey, Check, CheckKey, Outcome, Pair, State }
import ./timeline { Day }

export mutation check(edit db: State, edit tx: Tx, seen: Seen<AffectedCase>, outcome: Outcome) {
  // The case then has this check, and its day has the values that were on the analyst's screen.
  spec shown = seen.value
  spec finding = (old db).comparison(shown.pair).on(shown.day.day_number())
  claim if succeeds {
    db.find_case(shown.pair.calculator, shown.day, shown.folio) is some((key, case))
      and db.check_of(shown.pair.rate, key, case)
        == Check { outcome, number: (old db).next_change() }
      and (finding.official, finding.installed) == (shown.official, shown.installed)
  }

  access.permit(tx.role, :check_cases)
  AffectedCase { pair, folio, day, .. } = seen.value
  (comparison, today) = (access.comparison(db, pair), office.today(tx.now))
  (key, case) = db.find_case(pair.calculator, day, folio)
    else fail calls.invalid("That case has been corrected or withdrawn since you saw it.")

  current = AffectedCase(db, pair.rate, key, case, comparison, today)
  if not current.may_be_checked {
    fail calls.invalid("A case can only be checked while its day is over and waiting for review.")
  }

  seen.check_unchanged(current)
  db.checks.put(state.own_key(pair.rate, key, case), Check { outcome, number: db.next_change() })
  journal.record(
    edit db,
    tx,
    :checked(folio, day, outcome),
    rate: pair.rate,
    calculator: pair.calculator,
  )
}

// Checks a stretch's remaining past cases as No change, and returns how many there were. It covers
// only those that were remaining on the analyst's screen too, and none with a lapsed refund or
// charge.
export mutation check_rest(
  edit db: State,
  edit tx: Tx,
  pair: Pair,
  seen: Seen<Stretch>,
  drawn: Drawn,
) -> Int {
  claim if succeeds { seen.value.is_true_of(db.comparison(pair)) }

  // A case that was loaded or corrected since the screen was drawn is left as it was.
  claim every key: CaseKey {
    if db.cases.row(key) is some(case) and case.placed_by() > drawn.change {
      db.check_of(pair.rate, key, case) == (old db).check_of(pair.rate, key, case)
    }
  }

  access.permit(tx.role, :check_cases)
  (comparison, today) = (access.comparison(db, pair), office.today(tx.now))
  stretch = reviews.check_seen(comparison, seen, today)
  if stretch.standing is :reviewed(_) {
    fail calls.invalid("These days have already been reviewed.")
  }

  yesterday = min(today, drawn.on).plus_days(-1) else fail nothing_left()
  save_rest(edit db, tx, pair, stretch.first, min(stretch.last, yesterday), drawn.change)
}

fn nothing_left() -> calls.CallError {
  calls.invalid("None of the past cases that you saw is left to check in one step.")
}

fn save_rest(
  edit db: State,
  tx: Tx,
  pair: Pair,
  first: Date,
  last: Date,
  seen: ChangeNumber,
) -> Int {
  proved require every day in first.day_number()..=last.day_number() {
    db.comparison(pair).is_open_on(day)
  }

  claim identical(db, State { ..old db, checks: db.checks, journal: db.journal })
  claim every key: CheckKey {
    identical(db.checks.row(key), (old db).checks.row(key))
      or (is_remaining(old db, key, pair, first.day_number(), last.day_number(), seen)
        and db.checks.row(key) == Check { outcome: :no_change, number: (old db).next_change() })
  }

  // The store asks this of every change, and it's steadier to prove here.
  claim if succeeds { state.checks_stay_sound(old db, db) }

  (keys, count) = rest_of(db, pair, first.day_number(), last.day_number(), seen)
  if count == 0 { fail nothing_left() }

  // So the pair has an installation, and none of these rows is on a reviewed day.
  prove every key in keys { db.comparison(pair).is_open_on(state.day_of(key)) }
  prove every key in keys {
    if db.is_sound() { db.installed.row(state.pair_of(key).ids()) is not none }
  }

  put_all(edit db, keys, Check { outcome: :no_change, number: db.next_change() })
  journal.record(
    edit db,
    tx,
    :checked_rest(count, first, last),
    rate: pair.rate,
    calculator: pair.calculator,
  )
  count
}

// The rows to save for the cases of these days that have been remaining since the change `seen`,
// and how many cases those are.
fn rest_of(
  db: State,
  pair: Pair,
  first: Day,
  last: Day,
  seen: ChangeNumber,
) -> (Set<CheckKey>, Int) {
  claim every key in result.0 { is_remaining(db, key, pair, first, last, seen) }

  comparison = db.comparison(pair)
  var keys = Set<CheckKey>(), count = 0
  for day in first..last + 1 {
    invariant every key in keys { is_remaining(db, key, pair, first, last, seen) }

    if comparison.last_change_on(day) > seen { continue }
    for row in db.cases.all().under((pair.calculator, day)) {
      invariant every key in keys { is_remaining(db, key, pair, first, last, seen) }

      (key, case) = (row.key(), row.value())
      if case.placed_by() > seen { continue }
      if state.progress(db.check_of(pair.rate, key, case), comparison, day) is not :remaining {
        continue
      }

      keys.add(db.one_step_key(pair.rate, key, case))
      count += 1
    }
  }

  (keys, count)
}

// The row has no check that stands, and no refund or charge. Neither its cases' arrival nor its
// day's values are newer than `seen`.
spec fn is_remaining(
  db: State,
  key: CheckKey,
  pair: Pair,
  first: Day,
  last: Day,
  seen: ChangeNumber,
) -> Bool {
  (rate, day, comparison) = (pair.rate, state.day_of(key), db.comparison(pair))
  state.pair_of(key) == pair
    and first <= day <= last
    and state.load_of(key) <= seen
    and (every case_key: CaseKey {
      if db.cases.row(case_key) is some(case) and state.own_key(rate, case_key, case) == key {
        case.placed_by() <= seen and db.check_of(rate, case_key, case)?.has_amount() != true
      }
    })
    and comparison.last_change_on(day) <= seen
    and if db.checks.row(key) is some(check) {
      not check.stands(comparison, day) and not check.has_amount()
    }
}

fn put_all(edit db: State, keys: Set<CheckKey>, check: Check) {
  claim identical(db, State { ..old db, checks: db.checks })
  claim every key: CheckKey {
    db.checks.row(key) == if keys.has(key) { some(check) } else { (old db).checks.row(key) }
  }

  for key in keys { db.checks.put(key, check) }
}
