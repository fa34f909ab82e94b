// All that correcting a case's day may do. The rule that an entry says just what was done asks this
// of each such entry, so the other rules about cases, checks and marks can let a correction
// through.
part of state

fn corrects_a_day(before: State, after: State) -> Bool {
  not after.journal.all_new_values(
    before.journal,
    it => it.event,
    event => event is not :day_corrected(_, _, _),
  )
}

fn is_exact_correction(
  key: CaseKey,
  case: Case,
  day: DayNumber,
  before: State,
  after: State,
) -> Bool {
  moves_one_case(key, case, day, before, after)
    and moves_only_its_checks(key, case, day, before, after)
    and settles_each_rate(key, case, day, before, after)
}

// The case is on another day, and is otherwise the same. No other has changed.
fn moves_one_case(key: CaseKey, case: Case, day: DayNumber, before: State, after: State) -> Bool {
  moved: CaseKey = (key.0, day, key.2)
  not before.cases.has(moved)
    and not after.cases.has(key)
    and after.cases.get(moved) == Case { ..case, corrected: before.next_change() }
    and after.cases.all_changes(before.cases, (changed, _, _) => changed == key or changed == moved)
}

// Only the case's own rows change, and its batch's once that has no cases (casework.stet).
fn moves_only_its_checks(
  key: CaseKey,
  case: Case,
  day: DayNumber,
  before: State,
  after: State,
) -> Bool {
  after.checks.all_changes(before.checks, (changed, _, now) => {
    rate = pair_of(changed).rate
    if changed == own_key(rate, (key.0, day, key.2), case) {
      after.installed.has((rate, key.0))
    } else if changed == batch_key(rate, key, case) {
      now is none and after.has_empty_batch(case.load, key.1)
    } else {
      now is none and changed == own_key(rate, key, case)
    }
  })
}

// In each rate, the case has taken just the check that it should, and held or reopened its new day
// if need be.
fn settles_each_rate(
  key: CaseKey,
  case: Case,
  day: DayNumber,
  before: State,
  after: State,
) -> Bool {
  claim result
    == every pair in after.uses_in(key.0) { is_settled(pair, key, case, day, before, after) }

  after.uses_in(key.0).all(pair => {
    not after.checks.has(own_key(pair.rate, key, case))
      and after.checks.get(own_key(pair.rate, (key.0, day, key.2), case))
        == before.check_to_carry(pair, key, case, day)
      and after.comparison(pair).marks.agrees_with(before.marks_on_arrival(pair, key, case, day))
  })
}

pub spec fn is_settled(
  pair: Pair,
  key: CaseKey,
  case: Case,
  day: DayNumber,
  before: State,
  after: State,
) -> Bool {
  after.checks.row(own_key(pair.rate, key, case)) is none
    and after.checks.row(own_key(pair.rate, (key.0, day, key.2), case))
      == before.check_to_carry(pair, key, case, day)
    and every other: Day {
      after.mark_on(pair, other)
        == if other == day {
          before.mark_on_arrival(pair, key, case, day)
        } else {
          before.mark_on(pair, other)
        }
    }
}
