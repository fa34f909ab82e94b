// The taxpayers' cases that each calculator handled, and analysts' checks of them. How a check is
// saved is this file's business, and the rest of the server goes through its functions.
part of state

pub type Folio = Text where 1 <= it.char_count() <= 40

// A folio's `names.reading_key`. Two folios are the same if they have the same key.
pub type FolioKey = Text where not it.is_empty()

// So a stretch's cases are next to each other, by day and then folio.
pub type CaseKey = (CalculatorId, DayNumber, FolioKey)

// `load` is the change that added it, and `corrected` is the last one that corrected its day.
pub data Case { folio: Folio, load: ChangeNumber, corrected: ChangeNumber? = none }

// The change that put the case on its day.
pub fn Case.placed_by(self) -> ChangeNumber { max(@load, @corrected else @load) }

// `batch` finds the cases that share a one-step check (see “How checks are saved”).
pub data CaseIndexes {
  folio: store.Index<(Text, CalculatorId)>,
  load: store.Index<(CalculatorId, ChangeNumber)>,
  batch: store.Index<(ChangeNumber, DayNumber)>,
}

pub CaseIndexes is store.Indexes<CaseKey, Case> {
  fn add_keys(edit self, key: CaseKey, case: Case) {
    @folio.add_unique((Text(key.2), key.0))
    @load.add((key.0, case.load))
    if case.corrected is none { @batch.add((case.load, key.1)) }
  }
}

// How many cases a load added, and the first and last of their days.
pub data Load { count: Int, first: Date, last: Date }

pub fn State.find_case(self, calculator: CalculatorId, day: Date, folio: Str) -> (CaseKey, Case)? {
  key: CaseKey = (calculator, day.day_number(), try FolioKey.of(reading_key(folio)))
  (key, try @cases.get(key))
}

// By day and then folio.
pub fn State.cases_on(
  self,
  calculator: CalculatorId,
  first: Day,
  last: Day,
) -> store.Iter<CaseKey, Case, store.InMemory> {
  @cases.all().from((calculator, first)).through((calculator, last))
}

pub fn State.days_loaded_by(self, calculator: CalculatorId, load: ChangeNumber) -> Timeline<Bool> {
  claim every day: Day { result.on(day) == @has_loaded(calculator, load, day) }

  keys = @cases.all_with_key(it => it.load, (calculator, load)).keys()
  timeline.on_days(keys.map(key => Day(key.1)))
}

pub spec fn State.has_loaded(self, calculator: CalculatorId, load: ChangeNumber, day: Day) -> Bool {
  any key: CaseKey {
    key.0 == calculator and key.1 == day and @cases.row(key)?.load == load
  }
}

// ## Checks

// An amount is the case's whole difference.
pub type Outcome = no_change | refund(Pesos) | charge(Pesos)

// `number` is the change that made it.
pub data Check { outcome: Outcome, number: ChangeNumber }

// Like a review, a check only counts while it's newer than its day's values. Otherwise it has
// lapsed.
pub fn Check.stands(self, comparison: Comparison, day: Day) -> Bool {
  comparison.last_change_on(day) < @number
}

// It's a refund or a charge.
pub fn Check.has_amount(self) -> Bool { @outcome is not :no_change }

// How far a case has got in one rate. A one-step check covers the cases that are `remaining`. One
// with a lapsed refund or charge is `left_out`, since money may already have moved.
pub type Progress = checked | remaining | left_out

pub fn progress(latest: Check?, comparison: Comparison, day: Day) -> Progress {
  match latest {
    some(check) if check.stands(comparison, day) => :checked
    some(check) if check.has_amount() => :left_out
    else => :remaining
  }
}

pub fn State.is_checked(
  self,
  rate: RateId,
  key: CaseKey,
  case: Case,
  comparison: Comparison,
) -> Bool {
  @check_of(rate, key, case) is some(check) and check.stands(comparison, key.1)
}

// Each case of this day has a check for the pair's rate, which is newer than the day's values.
pub spec fn State.is_all_checked(self, pair: Pair, day: Day) -> Bool {
  every key: CaseKey {
    if key.0 == pair.calculator and key.1 == day and @cases.row(key) is some(case) {
      @is_checked(pair.rate, key, case, @comparison(pair))
    }
  }
}

pub fn State.count_unchecked_cases(self, pair: Pair, first: Day, last: Day) -> Int {
  claim result >= 0 and (result == 0) == every day in first..=last { @is_all_checked(pair, day) }

  comparison = @comparison(pair)
  var count = 0

  // This goes a day at a time, since a proof doesn't know which rows are in `cases_on`.
  for day in first..last + 1 {
    invariant count >= 0
      and (count == 0) == every earlier in first..day { @is_all_checked(pair, earlier) }

    unchecked = @cases.all().under((pair.calculator, day)).keys().filter(key => {
      @cases.get(key) is some(case) and not @is_checked(pair.rate, key, case, comparison)
    })

    prove every _ in unchecked { not @is_all_checked(pair, day) }
    prove (unchecked.size == 0) == @is_all_checked(pair, day)
    count += unchecked.size
  }

  count
}

// ## How checks are saved
//
// A single check is saved in its case's *own* row. A one-step check may cover any number of cases,
// so it saves one row for each *batch*, which is the cases that one load added on one day. A
// corrected case is in no batch, so that it can't gain a check by moving.
//
// A case goes by its own row if it has one, even one that has lapsed, and otherwise by its batch's.

type Batch = (ChangeNumber, DayNumber)

// A rate, and then a case's calculator, day, load and folio key. It isn't a record, since a walk
// can only be narrowed by the first parts of a tuple.
pub type CheckKey = (RateId, CalculatorId, DayNumber, ChangeNumber, Text)

pub fn pair_of(row: CheckKey) -> Pair { Pair { rate: row.0, calculator: row.1 } }

pub fn day_of(row: CheckKey) -> DayNumber { row.2 }

pub fn load_of(row: CheckKey) -> ChangeNumber { row.3 }

fn is_of_load(row: CheckKey, calculator: CalculatorId, load: ChangeNumber) -> Bool {
  row.1 == calculator and load_of(row) == load
}

pub data CheckIndexes { load: store.Index<(CalculatorId, ChangeNumber)> }

pub CheckIndexes is store.Indexes<CheckKey, Check> {
  fn add_keys(edit self, key: CheckKey, _check: Check) { @load.add((key.1, key.3)) }
}

pub fn own_key(rate: RateId, key: CaseKey, case: Case) -> CheckKey {
  (rate, key.0, key.1, case.load, Text(key.2))
}

// It has no folio key, which tells it from any case's own.
fn batch_key(rate: RateId, key: CaseKey, case: Case) -> CheckKey {
  (rate, key.0, key.1, case.load, "")
}

// The case's latest check for this rate, which may have lapsed.
pub fn State.check_of(self, rate: RateId, key: CaseKey, case: Case) -> Check? {
  own = @checks.get(own_key(rate, key, case))
  if own is none and case.corrected is none { @checks.get(batch_key(rate, key, case)) } else { own }
}

// The row that the case goes by, which is where a one-step check has to save.
pub fn State.one_step_key(self, rate: RateId, key: CaseKey, case: Case) -> CheckKey {
  own = own_key(rate, key, case)
  if case.corrected is none and not @checks.has(own) { batch_key(rate, key, case) } else { own }
}

fn State.has_empty_batch(self, load: ChangeNumber, day: DayNumber) -> Bool {
  claim result == every key: CaseKey {
    key.1 != day
      or @cases.row(key) is not some(case)
      or case.load != load
      or case.corrected is not none
  }

  @cases.count_by(it => it.batch, (load, day)) == 0
}

// The check may have lapsed.
pub spec fn State.has_check(self, pair: Pair, day: Day) -> Bool {
  any key: CheckKey {
    pair_of(key) == pair and day_of(key) == day and @checks.row(key) is not none
  }
}

fn State.days_with_checks(self, pair: Pair) -> Timeline<Bool> {
  claim every day: Day { result.on(day) == @has_check(pair, day) }

  keys = @checks.all().under(pair.ids()).keys()
  days = keys.map(key => Day(day_of(key)))
  prove every key in keys { @has_check(pair, day_of(key)) and days.has(day_of(key)) }
  prove every day in days { @has_check(pair, day) }
  timeline.on_days(days)
}

// ## Counting cases

// The totals are in cents, and leave out the checks that have lapsed.
pub data Tally { cases: Int, checked: Int = 0, to_refund: i128 = 0, to_charge: i128 = 0 }

// Some days' cases, by their `Progress`.
pub data Counts { tally: Tally, left_out: Int = 0 }

// These are all the others, since a case that has never been checked has no row to count.
pub fn Counts.remaining(self) -> Int { @tally.cases - @tally.checked - @left_out }

fn Counts.add_case(edit self, check: Check, reached: Progress) {
  if reached is :left_out { @left_out += 1 }
  if reached is not :checked { return }

  @tally.checked += 1
  match check.outcome {
    :no_change => {}
    :refund(amount) => @tally.to_refund += amount.units
    :charge(amount) => @tally.to_charge += amount.units
  }
}

// This visits only the checks, since there may be far more cases.
pub fn State.count_cases(
  self,
  pair: Pair,
  comparison: Comparison,
  first: Day,
  last: Day,
) -> Counts {
  Pair { rate, calculator } = pair
  var counts = Counts { tally: Tally { cases: @cases_on(calculator, first, last).count() } }
  var checked_batches = List<Batch>(), own_rows = List<(Batch, FolioKey)>()
  for row in @checks.all().from((rate, calculator, first)).through((rate, calculator, last)) {
    ((_, _, day, load, folio_key), check) = (row.key(), row.value())
    reached = progress(check, comparison, day)
    if FolioKey.of(folio_key) is some(folio) {
      counts.add_case(check, reached)
      own_rows.push(((load, day), folio))
    } else if reached is :checked {
      checked_batches.push((load, day))
    }
  }

  counts.tally.checked += @count_going_by(calculator, checked_batches, own_rows)
  counts
}

// How many cases go by the rows of these batches, which is all of theirs that have no own row.
fn State.count_going_by(
  self,
  calculator: CalculatorId,
  batches: [Batch],
  own_rows: [(Batch, FolioKey)],
) -> Int {
  if batches.is_empty() { return 0 }

  own_folios = own_rows.group_by(it => it.0)
  var count = 0
  for (load, day) in batches {
    count += @cases.count_by(it => it.batch, (load, day))
    for (_, folio) in own_folios.get((load, day)) else continue {
      if @cases.get((calculator, day, folio))?.corrected is none { count -= 1 }
    }
  }

  count
}

// ## Correcting a case's day

// The check that would go with the case to this day. None goes to a day that isn't listed, where
// nobody would see it. It keeps its number, so it lapses there if the day's values are newer.
pub fn State.check_to_carry(self, pair: Pair, key: CaseKey, case: Case, day: Day) -> Check? {
  check = try @check_of(pair.rate, key, case)
  comparison = @comparison(pair)
  (was, now) = (comparison.finding_on(key.1), comparison.finding_on(day))
  has_same_values = (was.official, was.installed) == (now.official, now.installed)
  if has_same_values and now.is_listed() and check.stands(comparison, key.1) { check } else { none }
}

// The mark of this day once the case is on it. A review vouches for all of its days' cases, so one
// that arrives unchecked reopens the day. A check that lapses holds it, as in an edit.
pub fn State.mark_on_arrival(self, pair: Pair, key: CaseKey, case: Case, day: Day) -> Standing {
  comparison = @comparison(pair)
  check_stands = @check_to_carry(pair, key, case, day).map(check => check.stands(comparison, day))
  match (comparison.finding_on(day).standing, check_stands) {
    (:reviewed(_), none | some(false)) => :reopened(@next_change())
    (:unreviewed, some(false)) => :held(@next_change())
    else => comparison.marks.on(day)
  }
}

pub fn State.marks_on_arrival(
  self,
  pair: Pair,
  key: CaseKey,
  case: Case,
  day: Day,
) -> Timeline<Standing> {
  claim every other: Day {
    result.on(other)
      == if other == day { @mark_on_arrival(pair, key, case, day) } else { @mark_on(pair, other) }
  }

  @comparison(pair).marked(day, day, @mark_on_arrival(pair, key, case, day))
}

// Takes a case's checks to its new day, or removes them. The case itself has just moved, and
// `before` is the register from before that.
pub fn State.move_checks(edit self, before: State, key: CaseKey, case: Case, day: DayNumber) {
  proved require day != key.1
  proved require identical(self, State { ..before, cases: @cases, marks: @marks })
  claim identical(self, State { ..old self, checks: @checks })
  claim every row: CheckKey {
    is_used = before.installed.row((pair_of(row).rate, key.0)) is not none
    identical(
      @checks.row(row),
      if is_used {
        check_after(row, old self, before, key, case, day)
      } else {
        (old self).checks.row(row)
      },
    )
  }

  claim every rate: RateId, other: CaseKey {
    if other != key and other != (key.0, day, key.2) and @cases.row(other) is some(kept) {
      @check_of(rate, other, kept) == (old self).check_of(rate, other, kept)
    }
  }

  claim if before.has_check_sources() { @has_check_sources() }

  // A batch's row that's left with no cases would still hold its day when it lapsed.
  ends_batch = @has_empty_batch(case.load, key.1)
  pairs = before.uses_in(key.0)
  for done, pair in pairs {
    invariant identical(self, State { ..old self, checks: @checks })
    invariant every row: CheckKey {
      is_done = pairs[..done].has(Pair { rate: pair_of(row).rate, calculator: key.0 })
      identical(
        @checks.row(row),
        if is_done {
          check_after(row, old self, before, key, case, day)
        } else {
          (old self).checks.row(row)
        },
      )
    }

    @checks.remove(own_key(pair.rate, key, case))
    if ends_batch { @checks.remove(batch_key(pair.rate, key, case)) }
    new_key = own_key(pair.rate, (key.0, day, key.2), case)
    match before.check_to_carry(pair, key, case, day) {
      some(check) => @checks.put(new_key, check)
      none => @checks.remove(new_key)
    }
  }
}

// What a row of a rate that the calculator uses has afterwards. In `db`, only the case has moved.
spec fn check_after(
  row: CheckKey,
  db: State,
  before: State,
  key: CaseKey,
  case: Case,
  day: DayNumber,
) -> Check? {
  rate = pair_of(row).rate
  if row == own_key(rate, (key.0, day, key.2), case) {
    before.check_to_carry(Pair { rate, calculator: key.0 }, key, case, day)
  } else if row == own_key(rate, key, case)
      or (row == batch_key(rate, key, case) and db.has_empty_batch(case.load, key.1)) {
    none
  } else {
    db.checks.row(row)
  }
}

// ## Withdrawing a load

pub fn State.remove_load(edit self, calculator: CalculatorId, number: ChangeNumber) {
  claim identical(self, State { ..old self, cases: @cases, checks: @checks })
  claim every key: CaseKey {
    was = (old self).cases.row(key)
    identical(@cases.row(key), if key.0 == calculator and was?.load == number { none } else { was })
  }

  claim every key: CheckKey {
    identical(
      @checks.row(key),
      if is_of_load(key, calculator, number) { none } else { (old self).checks.row(key) },
    )
  }

  cases = @cases.all_with_key(it => it.load, (calculator, number)).keys()
  checks = @checks.all_with_key(it => it.load, (calculator, number)).keys()
  prove every key: CaseKey {
    cases.has(key) == (key.0 == calculator and @cases.row(key)?.load == number)
  }

  prove every key: CheckKey {
    checks.has(key) == (is_of_load(key, calculator, number) and @checks.row(key) is not none)
  }

  remove_rows(edit @cases, cases)
  remove_rows(edit @checks, checks)
}

fn remove_rows<K: store.SavedKey + Equal, V: store.Row + Copy + Owned, By: store.Indexes<K, V>>(
  edit rows: store.Table<K, V, store.InMemory, By>,
  keys: [K],
) {
  claim every key: K {
    identical(rows.row(key), if keys.has(key) { none } else { (old rows).row(key) })
  }

  for done, removed in keys {
    invariant every key: K {
      identical(rows.row(key), if keys[..done].has(key) { none } else { (old rows).row(key) })
    }

    rows.remove(removed)
  }
}

// No case of this load is left, and no check of one.
fn State.has_none_of(self, calculator: CalculatorId, load: ChangeNumber) -> Bool {
  claim result
    == ((every key: CaseKey { key.0 != calculator or @cases.row(key)?.load != load })
      and every key: CheckKey {
        not is_of_load(key, calculator, load) or @checks.row(key) is none
      })

  cases = @cases.all_with_key(it => it.load, (calculator, load)).keys()
  checks = @checks.all_with_key(it => it.load, (calculator, load)).keys()
  prove if cases.size > 0 {
    cases[0].0 == calculator and @cases.row(cases[0])?.load == load
  }

  prove if checks.size > 0 {
    is_of_load(checks[0], calculator, load) and @checks.row(checks[0]) is not none
  }

  cases.is_empty() and checks.is_empty()
}
