// The taxpayers' cases that each calculator handled, and analysts' checks of them.
part of state

pub type Folio = Text where 1 <= it.char_count() <= 40

// A folio's `names.reading_key`. Two folios are the same if they have the same key.
pub type FolioKey = Text where not it.is_empty()

// So a stretch's cases are next to each other, by day and then folio.
pub type CaseKey = (CalculatorId, DayNumber, FolioKey)

// `load` is the change that added it, and `corrected` is the last one that corrected its day.
pub data Case { folio: Folio, load: ChangeNumber, corrected: ChangeNumber? = none }

// The change that put the case on its day.
pub fn Case.placed_by(self) -> ChangeNumber { max(@load, @corrected else @load) }

// A *batch* is the cases that one load added on one day. A corrected case is in none, so that it
// can't gain a one-step check by moving.
pub data CaseIndexes {
  folio: store.Index<(Text, CalculatorId)>,
  load: store.Index<(CalculatorId, ChangeNumber)>,
  batch: store.Index<(ChangeNumber, DayNumber)>,
}

pub CaseIndexes is store.Indexes<CaseKey, Case> {
  fn add_keys(edit self, key: CaseKey, case: Case) {
    @folio.add_unique((Text(key.2), key.0))
    @load.add((key.0, case.load))
    if case.corrected is none { @batch.add((case.load, key.1)) }
  }
}

// How many cases a load added, and the first and last of their days.
pub data Load { count: Int, first: Date, last: Date }

pub fn State.find_case(self, calculator: CalculatorId, day: Date, folio: Str) -> (CaseKey, Case)? {
  key: CaseKey = (calculator, day.day_number(), try FolioKey.of(reading_key(folio)))
  (key, try @cases.get(key))
}

// By day and then folio.
pub fn State.cases_on(
  self,
  calculator: CalculatorId,
  first: Day,
  last: Day,
) -> store.Iter<CaseKey, Case, store.InMemory> {
  @cases.all().from((calculator, first)).through((calculator, last))
}

pub fn State.days_loaded_by(self, calculator: CalculatorId, load: ChangeNumber) -> Timeline<Bool> {
  claim every day: Day { result.on(day) == @has_loaded(calculator, load, day) }

  keys = @cases.all_with_key(it => it.load, (calculator, load)).keys()
  timeline.on_days(keys.map(key => Day(key.1)))
}

pub spec fn State.has_loaded(self, calculator: CalculatorId, load: ChangeNumber, day: Day) -> Bool {
  any key: CaseKey {
    key.0 == calculator and key.1 == day and @cases.row(key)?.load == load
  }
}

// ## Checks

// An amount is the case's whole difference.
pub type Outcome = no_change | refund(Pesos) | charge(Pesos)

// A rate, and then a case's calculator, day, load and folio key.
pub type CheckKey = (RateId, CalculatorId, DayNumber, ChangeNumber, Text)

pub fn check_key(rate: RateId, key: CaseKey, case: Case) -> CheckKey {
  (rate, key.0, key.1, case.load, Text(key.2))
}

// A one-step check saves just one row for each batch, so that it can cover any number of cases.
// That row is the check of each case in the batch that has none of its own. No folio's key is
// empty.
pub fn batch_key(rate: RateId, key: CaseKey, case: Case) -> CheckKey {
  (rate, key.0, key.1, case.load, "")
}

// `number` is the change that made it.
pub data Check { outcome: Outcome, number: ChangeNumber }

// Money may already have moved, so a one-step check leaves such a check alone, even once it lapses.
pub fn Check.has_amount(self) -> Bool { @outcome is not :no_change }

pub data CheckIndexes { load: store.Index<(CalculatorId, ChangeNumber)> }

pub CheckIndexes is store.Indexes<CheckKey, Check> {
  fn add_keys(edit self, key: CheckKey, _check: Check) { @load.add((key.1, key.3)) }
}

// No case of this load is left, and no check of one.
fn State.has_none_of(self, calculator: CalculatorId, load: ChangeNumber) -> Bool {
  claim result
    == ((every key: CaseKey { key.0 != calculator or @cases.row(key)?.load != load })
      and every key: CheckKey {
        key.1 != calculator or key.3 != load or @checks.row(key) is none
      })

  cases = @cases.all_with_key(it => it.load, (calculator, load)).keys()
  checks = @checks.all_with_key(it => it.load, (calculator, load)).keys()
  prove if cases.size > 0 {
    cases[0].0 == calculator and @cases.row(cases[0])?.load == load
  }

  prove if checks.size > 0 {
    checks[0].1 == calculator and checks[0].3 == load and @checks.row(checks[0]) is not none
  }

  cases.is_empty() and checks.is_empty()
}

// Like a review, a check only counts while it's newer than its day's values. Otherwise it has
// lapsed.
pub fn Check.stands(self, comparison: Comparison, day: Day) -> Bool {
  comparison.last_change_on(day) < @number
}

// The case's latest check for this rate, which may have lapsed.
pub fn State.check_of(self, rate: RateId, key: CaseKey, case: Case) -> Check? {
  own = @checks.get(check_key(rate, key, case))
  if own is none and case.corrected is none { @checks.get(batch_key(rate, key, case)) } else { own }
}

pub fn State.is_checked(
  self,
  rate: RateId,
  key: CaseKey,
  case: Case,
  comparison: Comparison,
) -> Bool {
  @check_of(rate, key, case) is some(check) and check.stands(comparison, key.1)
}

// Each case of this day has a check for the pair's rate, which is newer than the day's values.
pub spec fn State.is_all_checked(self, pair: Pair, day: Day) -> Bool {
  every key: CaseKey {
    if key.0 == pair.calculator and key.1 == day and @cases.row(key) is some(case) {
      @is_checked(pair.rate, key, case, @comparison(pair))
    }
  }
}

pub fn State.count_unchecked_cases(self, pair: Pair, first: Day, last: Day) -> Int {
  claim result >= 0 and (result == 0) == every day in first..=last { @is_all_checked(pair, day) }

  comparison = @comparison(pair)
  var count = 0

  // This goes a day at a time, since a proof doesn't know which rows are in `cases_on`.
  for day in first..last + 1 {
    invariant count >= 0
      and (count == 0) == every earlier in first..day { @is_all_checked(pair, earlier) }

    unchecked = @cases.all().under((pair.calculator, day)).keys().filter(key => {
      @cases.get(key) is some(case) and not @is_checked(pair.rate, key, case, comparison)
    })

    prove every _ in unchecked { not @is_all_checked(pair, day) }
    prove (unchecked.size == 0) == @is_all_checked(pair, day)
    count += unchecked.size
  }

  count
}

// The check may have lapsed.
pub spec fn State.has_check(self, pair: Pair, day: Day) -> Bool {
  any key: CheckKey {
    (key.0, key.1) == pair.ids() and key.2 == day and @checks.row(key) is not none
  }
}

fn State.days_with_checks(self, pair: Pair) -> Timeline<Bool> {
  claim every day: Day { result.on(day) == @has_check(pair, day) }

  keys = @checks.all().under(pair.ids()).keys()
  days = keys.map(key => Day(key.2))
  prove every key in keys { @has_check(pair, key.2) and days.has(key.2) }
  prove every day in days { @has_check(pair, day) }
  timeline.on_days(days)
}

// ## Correcting a case's day

// The check that would go with the case to this day. None goes to a day that isn't listed, where
// nobody would see it. It keeps its number, so it lapses there if the day's values are newer.
pub fn State.check_to_carry(self, pair: Pair, key: CaseKey, case: Case, day: Day) -> Check? {
  check = try @check_of(pair.rate, key, case)
  comparison = @comparison(pair)
  (was, now) = (comparison.finding_on(key.1), comparison.finding_on(day))
  has_same_values = (was.official, was.installed) == (now.official, now.installed)
  if has_same_values and now.is_listed() and check.stands(comparison, key.1) { check } else { none }
}

// The mark of this day once the case is on it. A review vouches for all of its days' cases, so one
// that arrives unchecked reopens the day. A check that lapses holds it, as in an edit.
pub fn State.mark_on_arrival(self, pair: Pair, key: CaseKey, case: Case, day: Day) -> Standing {
  comparison = @comparison(pair)
  check_stands = @check_to_carry(pair, key, case, day).map(check => check.stands(comparison, day))
  match (comparison.finding_on(day).standing, check_stands) {
    (:reviewed(_), none | some(false)) => :reopened(@next_change())
    (:unreviewed, some(false)) => :held(@next_change())
    else => comparison.marks.on(day)
  }
}

pub fn State.marks_on_arrival(
  self,
  pair: Pair,
  key: CaseKey,
  case: Case,
  day: Day,
) -> Timeline<Standing> {
  claim every other: Day {
    result.on(other)
      == if other == day { @mark_on_arrival(pair, key, case, day) } else { @mark_on(pair, other) }
  }

  @comparison(pair).marked(day, day, @mark_on_arrival(pair, key, case, day))
}

pub fn State.has_empty_batch(self, load: ChangeNumber, day: DayNumber) -> Bool {
  claim result == every key: CaseKey {
    key.1 != day
      or @cases.row(key) is not some(case)
      or case.load != load
      or case.corrected is not none
  }

  @cases.count_by(it => it.batch, (load, day)) == 0
}
