// Something that has a value on every day, and changes on just a few of them.
//
// The register is made of these. Each operation claims what its result is on every day, so the
// rules can be stated a day at a time, while the work only grows with the number of changes.
import time
import server/store

// The number of days since January 1, 1970.
pub type Day = Int

pub data Step<T> { from: time.DayNumber, value: T }

// `initial` holds before the first step, and the last step holds from then on.
pub type Timeline<T> { pub readonly initial: T, pub readonly steps: List<Step<T>> }
  where are_in_order(steps)

pub Timeline<T: store.Row> is store.Row

fn are_in_order<T>(steps: [Step<T>]) -> Bool {
  claim result == every i in 0..steps.size {
    every j in 0..i { steps[j].from < steps[i].from }
  }

  for i in 1..steps.size {
    invariant every k in 0..min(i, steps.size) {
      every j in 0..k { steps[j].from < steps[k].from }
    }

    if steps[i - 1].from >= steps[i].from { return false }
  }

  true
}

pub fn always<T: Copy + Owned>(value: T) -> Timeline<T> {
  claim every day: Day { identical(result.on(day), value) }

  Timeline { initial: value, steps: [] }
}

// True from `first` through `last`, and on no other day.
pub fn during(first: Day, last: Day) -> Timeline<Bool> {
  require first <= last
  claim every day: Day { result.on(day) == (first <= day <= last) }

  Timeline {
    initial: false,
    steps: [Step { from: first, value: true }, Step { from: last + 1, value: false }],
  }
}

// True on each of these days, which may come in any order, and on no other.
pub fn on_days(days: [Day]) -> Timeline<Bool> {
  claim every day: Day { result.on(day) == days.has(day) }

  var chosen = always(false)
  (some(first), some(last)) = (days.min(), days.max()) else return chosen
  wanted = Set.of(days)
  for from in first..=last + 1 {
    invariant every step in chosen.steps { step.from < from }
    invariant every day: Day {
      if day < from { chosen.on(day) == days.has(day) }
    }

    invariant every day: Day {
      if from > last + 1 and day >= from { not chosen.on(day) }
    }

    chosen.end_with(from, wanted.has(from))
  }

  chosen
}

// ## Reading

// How many of the steps have begun by this day.
fn Timeline.begun_by(self, day: Day) -> Int {
  claim 0 <= result <= @steps.size
  claim every i in 0..@steps.size { (i < result) == (@steps[i].from <= day) }

  @steps.partition_point(step => step.from <= day)
}

// The value of the latest step that has begun. Every other claim is stated in terms of this.
pub fn Timeline.on<T: Copy + Owned>(self, day: Day) -> T {
  claim every step in @steps {
    if @reaches(step.from, day) { identical(result, step.value) }
  }

  claim if every step in @steps { day < step.from } { identical(result, @initial) }

  begun = @begun_by(day)
  if begun == 0 { @initial } else { @steps[begun - 1].value }
}

// Whether a step that began on `from` would still hold on `day`, since none begins in between.
pub spec fn Timeline.reaches<T>(self, from: Day, day: Day) -> Bool {
  from <= day and every step in @steps { step.from <= from or day < step.from }
}

// The first day after `day` on which a step begins.
fn Timeline.next_step<T: Copy + Owned>(self, day: Day) -> Day? {
  claim if result is some(next) { day < next }
  claim every later: Day {
    if day <= later and is_before(later, result) { identical(@on(later), @on(day)) }
  }

  @steps.get(@begun_by(day))?.from
}

fn Timeline.first_step<T: Copy + Owned>(self) -> Day? {
  claim every day: Day {
    if is_before(day, result) { identical(@on(day), @initial) }
  }

  @steps.first()?.from
}

// None stands for a day that never comes.
spec fn is_before(day: Day, limit: Day?) -> Bool {
  if limit is some(end) { day < end }
}

fn earlier(a: Day?, b: Day?) -> Day? {
  if a is some(first) and b is some(second) { min(first, second) } else { a else b }
}

// The days from `first` through `last`, which all have the same value.
pub data Run<T> { first: Day, last: Day, value: T }

// Cuts the days from `first` through `last` wherever the value changes.
pub fn Timeline.runs<T: Copy + Owned + Equal>(self, first: Day, last: Day) -> List<Run<T>> {
  claim every run in result { first <= run.first <= run.last <= last }
  claim every run in result {
    every day in run.first..=run.last { @on(day) == run.value }
  }

  claim every day in first..=last {
    any run in result { run.first <= day <= run.last }
  }

  claim every i in 0..result.size {
    every j in 0..i { result[j].last < result[i].first }
  }

  // Each is as long as it can be.
  claim every run in result { run.last == last or @on(run.last + 1) != run.value }

  var runs = List<Run<T>>(), from = first
  while from <= last {
    invariant every run in runs { run.last == last or @on(run.last + 1) != run.value }
    invariant first <= from
    invariant every run in runs { first <= run.first <= run.last < from and run.last <= last }
    invariant every run in runs {
      every day in run.first..=run.last { @on(day) == run.value }
    }

    invariant every day in first..from {
      any run in runs { run.first <= day <= run.last }
    }

    invariant every i in 0..runs.size {
      every j in 0..i { runs[j].last < runs[i].first }
    }

    through = @end_of_run(from, last)
    runs.push(Run { first: from, last: through, value: @on(from) })
    from = through + 1
  }

  runs
}

// The runs of every day that has a date.
pub fn Timeline.all_runs<T: Copy + Owned + Equal>(self) -> List<Run<T>> {
  claim every day: time.DayNumber {
    any run in result { run.first <= day <= run.last }
  }

  @runs(-719_528, 2_932_896)  // The years 0 to 9999.
}

fn Timeline.end_of_run<T: Copy + Owned + Equal>(self, from: Day, last: Day) -> Day {
  require from <= last
  claim from <= result <= last
  claim every day in from..=result { @on(day) == @on(from) }
  claim result == last or @on(result + 1) != @on(from)

  var reached = from
  loop {
    invariant from <= reached <= last and every day in from..=reached { @on(day) == @on(from) }

    next = @next_step(reached) else return last
    if next > last { return last }
    if @on(next) != @on(from) { return next - 1 }
    reached = next
  }
}

// How many of the days from `first` through `last` are true.
pub fn count_days(days: Timeline<Bool>, first: Day, last: Day) -> Int {
  // A proof's numbers have no limit, so the closure has to say that each is a Day.
  claim result == range_list(first, last + 1).count(day => first <= day <= last and days.on(day))

  var count = 0, from = first
  while from <= last {
    invariant first <= from <= max(first, last + 1)
    invariant count == range_list(first, from).count(day => first <= day <= last and days.on(day))

    through = days.end_of_run(from, last)
    proof range_list_join(first, from, through + 1)
    if days.on(from) { count += through - from + 1 }
    from = through + 1
  }

  count
}

// The value of the step that begins on this very day, if there is one.
pub fn Timeline.step_on<T: Copy + Owned>(self, day: Day) -> T? {
  claim every step in @steps {
    if step.from == day { identical(result, some(step.value)) }
  }

  claim (result is none) == every step in @steps { step.from != day }

  @steps.first_where(step => step.from == day)?.value
}

// ## Changing steps

// Adds a step, in place of any that begins on the same day.
pub fn Timeline.with_step<T: Copy + Owned>(self, from: time.DayNumber, value: T) -> Timeline<T> {
  claim every day: Day {
    identical(result.step_on(day), if day == from { some(value) } else { @step_on(day) })
  }

  claim every day: Day { result.reaches(from, day) == @reaches(from, day) }
  claim every day: Day {
    identical(result.on(day), if @reaches(from, day) { value } else { @on(day) })
  }

  var steps = @without_step(from).steps
  steps.insert(steps.partition_point(step => step.from < from), Step { from, value })
  Timeline { initial: @initial, steps }
}

// The value from the day before then carries on, until the next step.
pub fn Timeline.without_step<T: Copy + Owned>(self, from: time.DayNumber) -> Timeline<T> {
  claim every day: Day {
    identical(result.step_on(day), if day == from { none } else { @step_on(day) })
  }

  claim every day: Day {
    identical(result.on(day), if @reaches(from, day) { @on(from - 1) } else { @on(day) })
  }

  Timeline { initial: @initial, steps: @steps.filter(step => step.from != from) }
}

// ## Working on every day at once

// Makes `value` hold from this day on, with no new step if it would anyway.
fn Timeline.end_with<T: Copy + Owned + Equal>(edit self, from: Day, value: T) {
  require every step in @steps { step.from < from }
  claim every day: Day {
    @on(day) == if day < from { (old self).on(day) } else { value }
  }

  claim every step in @steps { step.from <= from }

  if @on(from) != value { @steps.push(Step { from, value }) }
}

// Lays two timelines side by side. On each day, the result is `f` of their values on that day.
pub fn combine<A: Copy + Owned, B: Copy + Owned, R: Copy + Owned + Equal>(
  a: Timeline<A>,
  b: Timeline<B>,
  f: pure fn(A, B) -> R,
) -> Timeline<R> {
  claim every day: Day { result.on(day) == f(a.on(day), b.on(day)) }

  var combined = always(f(a.initial, b.initial))
  var next = earlier(a.first_step(), b.first_step())
  while next is some(from) {
    invariant every step in combined.steps { is_before(step.from, next) }
    invariant every day: Day {
      if is_before(day, next) { combined.on(day) == f(a.on(day), b.on(day)) }
    }

    combined.end_with(from, f(a.on(from), b.on(from)))
    next = earlier(a.next_step(from), b.next_step(from))
  }

  combined
}

pub fn Timeline.map<T: Copy + Owned, R: Copy + Owned + Equal>(
  self,
  f: pure fn(T) -> R,
) -> Timeline<R> {
  claim every day: Day { result.on(day) == f(@on(day)) }

  combine(self, always(true), (value, _) => f(value))
}

// Whether `test` is true of the two timelines' values on every day.
pub fn on_every_day<A: Copy + Owned, B: Copy + Owned>(
  a: Timeline<A>,
  b: Timeline<B>,
  test: pure fn(A, B) -> Bool,
) -> Bool {
  claim result == every day: Day { test(a.on(day), b.on(day)) }

  passes = combine(a, b, test)

  // Each of its values holds on some day, so one that's false is a day that fails.
  prove passes.on((passes.first_step() else 0) - 1) == passes.initial
  prove every step in passes.steps { passes.on(step.from) == step.value }
  passes.initial and passes.steps.all(step => step.value)
}

pub fn Timeline.agrees_with<T: Copy + Owned + Equal>(self, other: Timeline<T>) -> Bool {
  claim result == every day: Day { @on(day) == other.on(day) }

  on_every_day(self, other, (a, b) => a == b)
}
