// A slow model keeps one cell for each day, and reopens days by walking over them. It knows nothing
// of timelines or of the numbers of changes.
import ../share/days
import ./history { Entry, Revision }

const last_day = 9

type ModelDay = Int where 0 <= it <= last_day
type Value = low | high | stopped
type Side = official | installed
type Status = unreviewed | reviewed | reopened

type Change =
  | enter(Side, ModelDay, Value)
  | move(Side, ModelDay, ModelDay, Value)
  | withdraw(Side, ModelDay)
  | review(ModelDay, ModelDay)
  | take_back(ModelDay)

table Value.amount(self) -> Amount? {
  :low     => 8
  :high    => 16
  :stopped => none
}

type Model {
  entries: Map<(Side, Int), Value> = Map(),
  statuses: List<Status> = List.filled(last_day + 1, Status.unreviewed),
}

fn Model.values_on(self, day: Int) -> (Amount?, Amount?) {
  (@value_on(:official, day), @value_on(:installed, day))
}

fn Model.value_on(self, side: Side, day: Int) -> Amount? {
  for earlier in reverse 0..=day {
    if @entries.get((side, earlier)) is some(value) { return value.amount() }
  }

  none
}

fn Model.apply(edit self, change: Change) {
  before = copy self
  match change {
    :enter(side, day, value) => @entries[(side, day)] = value
    :move(side, from, to, value) => {
      _ = @entries.swap_remove((side, from))
      @entries[(side, to)] = value
    }
    :withdraw(side, day) => _ = @entries.swap_remove((side, day))
    :review(a, b) => for day in min(a, b)..=max(a, b) { @statuses[day] = :reviewed }
    :take_back(day) => if @statuses[day] is :reviewed { @statuses[day] = :reopened }
  }

  for day in 0..=last_day {
    if @statuses[day] is :reviewed and @values_on(day) != before.values_on(day) {
      @statuses[day] = :reopened
    }
  }
}

fn Comparison.revise(edit self, side: Side, revision: Revision, number: ChangeNumber) {
  edit edited = if side is :official { @official } else { @installed }
  edited = edited.revised(revision, number)
}

fn entry(day: Int, value: Value) -> Entry {
  Entry { from: days.date_of(day), value: value.amount() }
}

fn played(changes: [Change]) -> Comparison {
  var comparison = Comparison {
    official: History.blank(),
    installed: History.blank(),
    marks: timeline.always(:unreviewed),
  }

  for index, change in changes {
    number = index + 1
    match change {
      :enter(side, day, value) => comparison.revise(side, :add(entry(day, value)), number)
      :move(side, from, to, value) =>
        comparison.revise(side, :correct(entry(from, value), entry(to, value)), number)
      :withdraw(side, day) => comparison.revise(side, :withdraw(entry(day, :low)), number)
      :review(a, b) => comparison.marks = comparison.marked(min(a, b), max(a, b), :reviewed(number))
      :take_back(day) => if comparison.findings().on(day).standing is :reviewed(_) {
        comparison.marks = comparison.marked(day, day, :reopened(number))
      }
    }
  }

  comparison
}

table status_of(standing: Standing) -> Status {
  :unreviewed  => :unreviewed
  :reviewed(_) => :reviewed
  :reopened(_) => :reopened
  :held(_)     => panic("only the register holds days")
}

test "the stretches match a model that goes day by day" (changes: List<Change>) {
  var model = Model {}
  for change in changes { model.apply(change) }

  stretches = played(changes).stretches(last_day)
  for day in 0..=last_day {
    (official, installed) = model.values_on(day)
    is_wrong = official is some(a) and installed is some(b) and a != b
    found = stretches.filter(stretch => stretch.first <= day <= stretch.last).map(stretch => {
      finding = stretch.value
      (finding.official, finding.installed, finding.is_wrong(), status_of(finding.standing))
    })

    status = model.statuses[day]
    expect found
      == if is_wrong or status is not :unreviewed {
        [(official, installed, is_wrong, status)]
      } else {
        []
      }
  }
}

// The calculator is wrong on days 2 to 7, and they've all been reviewed.
const reviewed_week: List<Change> = [
  :enter(:official, 0, :low),
  :enter(:installed, 0, :low),
  :enter(:official, 2, :high),
  :enter(:installed, 8, :high),
  :review(2, 7),
]

fn after_review(changes: List<Change>) -> List<Text> {
  played(reviewed_week + changes).stretches(last_day).map(stretch => {
    verdict = if stretch.value.is_wrong() { "wrong" } else { "right" }
    "{stretch.first}-{stretch.last} {verdict} {status_of(stretch.value.standing).name}"
  })
}

test "moving an effective date reopens only the days between the two dates" {
  expect after_review([:move(:official, 2, 4, :high)])
    == ["2-3 right reopened", "4-7 wrong reviewed"]
  expect after_review([:move(:official, 2, 1, :high)])
    == ["1-1 wrong unreviewed", "2-7 wrong reviewed"]
}

test "publishing the same value again reopens nothing" {
  expect after_review([:enter(:official, 5, :high)]) == ["2-7 wrong reviewed"]
}

test "undoing a correction doesn't bring the review back" {
  expect after_review([:enter(:official, 5, :low), :withdraw(:official, 5)])
    == ["2-4 wrong reviewed", "5-7 wrong reopened"]
}

test "a review that was taken back stays open through a correction and its undoing" {
  expect after_review([:take_back(7), :enter(:official, 7, :low), :withdraw(:official, 7)])
    == ["2-6 wrong reviewed", "7-7 wrong reopened"]
}
