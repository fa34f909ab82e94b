// These tests compare the editing of steps with a plain map from each step's first day to its
// value, which shares nothing with the claims.

type SmallDay = Int where 0 <= it <= 12
type Digit = Int where 0 <= it <= 2
type Change = set(SmallDay, Digit) | remove(SmallDay)

fn edited(changes: [Change]) -> (Timeline<Int>, Map<Int, Int>) {
  var line = always(-1), model = Map<Int, Int>()
  for change in changes {
    match change {
      :set(day, value) => {
        line = line.with_step(day, value)
        model[day] = value
      }
      :remove(day) => {
        line = line.without_step(day)
        _ = model.swap_remove(day)
      }
    }
  }

  (line, model)
}

test "a day has the value of the latest step that has begun" (changes: List<Change>) {
  (line, model) = edited(changes)
  var value = -1
  for day in -1..=14 {
    value = model.get(day) else value
    expect line.on(day) == value
    expect line.step_on(day) == model.get(day)
  }
}

test "runs are as long as they can be" (changes: List<Change>) {
  runs = edited(changes).0.runs(2, 10)
  for i in 1..runs.size { expect runs[i - 1].value != runs[i].value }
}

test "runs are cut off at both ends, and a repeated value doesn't start a new one" {
  line = always("a").with_step(5, "b").with_step(7, "b").with_step(9, "c").with_step(20, "d")
  expect line.runs(3, 9).map(run => "{run.first}-{run.last} {run.value}")
    == ["3-4 a", "5-8 b", "9-9 c"]
  expect line.runs(4, 3).is_empty()
}

test "a list of days is true on just those" (chosen: List<SmallDay>) {
  line = on_days(chosen.map(day => Day(day)))
  for day in -1..=14 { expect line.on(day) == chosen.any(it => it == day) }
}
