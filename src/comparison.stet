// Lays what a calculator used beside a rate's official values, to find the days that were wrong.
// This has the register's main rules, as claims that are proved for every day.
import ../share/amounts { Amount }
import ./history { ChangeNumber, History }
import ./timeline
import ./timeline { Day, Run, Timeline }

// Each number is that of the change which reviewed the day, reopened it or held it (holds.stet).
pub type Standing =
  | unreviewed
  | reviewed(ChangeNumber)
  | reopened(ChangeNumber)
  | held(ChangeNumber)

// `marks` has each day's hold, or what analysts last said of it, which a correction may since have
// overtaken.
pub data Comparison { official: History, installed: History, marks: Timeline<Standing> }

// All that's known about one day.
pub data Finding { official: Amount?, installed: Amount?, standing: Standing }

pub fn Finding.is_wrong(self) -> Bool { are_at_odds(@official, @installed) }

fn are_at_odds(official: Amount?, installed: Amount?) -> Bool {
  official is not none and installed is not none and official != installed
}

// A day that has been reviewed stays in the list even if a correction makes it right, since the
// work may have been redone with the value that was corrected. So does a day that's held.
pub fn Finding.is_listed(self) -> Bool { @is_wrong() or @standing is not :unreviewed }

pub fn Finding.needs_review(self) -> Bool { @is_listed() and @standing is not :reviewed(_) }

pub spec fn Finding.has_values_of(self, other: Finding) -> Bool {
  @official == other.official and @installed == other.installed
}

// The plain definition, a day at a time, which the faster code below is proved to agree with.
pub spec fn Comparison.on(self, day: Day) -> Finding {
  last_changed = max(@official.last_changed.on(day), @installed.last_changed.on(day))
  Finding {
    official: @official.value_on(day),
    installed: @installed.value_on(day),
    standing: match @marks.on(day) {
      :reviewed(review) if review < last_changed => :reopened(last_changed)
      else => @marks.on(day)
    },
  }
}

// The last change that gave the day a different official or installed value.
pub fn Comparison.last_change_on(self, day: Day) -> ChangeNumber {
  max(@official.last_changed.on(day), @installed.last_changed.on(day))
}

pub fn Comparison.finding_on(self, day: Day) -> Finding {
  claim result == @on(day)

  Finding {
    official: @official.value_on(day),
    installed: @installed.value_on(day),
    standing: @marks.on(day).after(@last_change_on(day)),
  }
}

fn Standing.after(self, last_change: ChangeNumber) -> Standing {
  if self is :reviewed(review) and last_change > review { :reopened(last_change) } else { self }
}

pub fn Comparison.findings(self) -> Timeline<Finding> {
  claim every day: Day { result.on(day) == @on(day) }

  values = timeline.combine(@official.values(), @installed.values(), (a, b) => (a, b))
  last_changed =
    timeline.combine(@official.last_changed, @installed.last_changed, (a, b) => max(a, b))
  standings = timeline.combine(@marks, last_changed, (mark, changed) => mark.after(changed))
  timeline.combine(values, standings, ((official, installed), standing) => {
    Finding { official, installed, standing }
  })
}

pub fn Comparison.wrong_days(self) -> Timeline<Bool> {
  claim every day: Day { result.on(day) == @differs_on(day) }

  timeline.combine(@official.entries, @installed.entries, (official, installed) => {
    are_at_odds(official?.value, installed?.value)
  })
}

// January 1, 1970. No entry can be dated before it.
pub const first_day = 0

// The stretches up to today that are wrong, held or have been reviewed, oldest first.
pub fn Comparison.stretches(self, today: Day) -> List<Run<Finding>> {
  // No wrong day is missed.
  claim every day in first_day..=today {
    if @differs_on(day) {
      any stretch in result { stretch.first <= day <= stretch.last }
    }
  }

  // Nor is one that has been held, reviewed or reopened.
  claim every day in first_day..=today {
    if @on(day).standing is not :unreviewed {
      any stretch in result { stretch.first <= day <= stretch.last }
    }
  }

  // What a stretch says is true of each of its days, so no right day is called wrong.
  claim every stretch in result {
    every day in stretch.first..=stretch.last {
      stretch.value == @on(day) and stretch.value.is_wrong() == @differs_on(day)
    }
  }

  // A right day is only listed if it's held or was once reviewed.
  claim every stretch in result {
    every day in stretch.first..=stretch.last {
      @differs_on(day) or @marks.on(day) is not :unreviewed
    }
  }

  // No day is listed twice, or before it has come.
  claim every i in 0..result.size {
    every j in 0..i { result[j].last < result[i].first }
  }

  claim every stretch in result { first_day <= stretch.first <= stretch.last <= today }

  // A stretch goes on until today, or until something changes.
  claim every stretch in result {
    stretch.last == today or @on(stretch.last + 1) != stretch.value
  }

  @findings().runs(first_day, today).filter(run => run.value.is_listed())
}

// The spec's own words, which don't go through `Finding.is_wrong`.
pub spec fn Comparison.differs_on(self, day: Day) -> Bool {
  @official.value_on(day) is some(official)
    and @installed.value_on(day) is some(installed)
    and installed != official
}

// On how many days up to today the calculator used a value that there's nothing to compare with.
pub fn Comparison.count_unofficial_days(self, today: Day) -> Int {
  claim result == range_list(first_day, today + 1).count(day => {
    first_day <= day <= today
      and @installed.value_on(day) is not none
      and @official.value_on(day) is none
  })

  is_unofficial = timeline.combine(@official.entries, @installed.entries, (official, installed) => {
    official?.value is none and installed?.value is not none
  })

  timeline.count_days(is_unofficial, first_day, today)
}

// The day belongs in a stretch. This doesn't go through `Finding.is_listed`.
pub spec fn Comparison.is_listed_on(self, day: Day) -> Bool {
  @differs_on(day) or @on(day).standing is not :unreviewed
}

// Gives the marks after an analyst has set the standing of some days.
pub fn Comparison.marked(self, first: Day, last: Day, standing: Standing) -> Timeline<Standing> {
  require first <= last
  claim every day: Day {
    result.on(day) == if first <= day <= last { standing } else { @marks.on(day) }
  }

  timeline.combine(@marks, timeline.during(first, last), (mark, is_chosen) => {
    if is_chosen { standing } else { mark }
  })
}

// Gives the marks after a change has reopened those of some days that are reviewed.
pub fn Comparison.reopened_on(
  self,
  days: Timeline<Bool>,
  change: ChangeNumber,
) -> Timeline<Standing> {
  claim every day: Day {
    result.on(day)
      == if days.on(day) and @on(day).standing is :reviewed(_) {
        :reopened(change)
      } else {
        @marks.on(day)
      }
  }

  is_reopened = timeline.combine(@findings(), days, (finding, is_chosen) => {
    is_chosen and finding.standing is :reviewed(_)
  })

  timeline.combine(@marks, is_reopened, (mark, reopens) => {
    if reopens { :reopened(change) } else { mark }
  })
}

// Whether this change may leave these marks. It can only review days that are over and need it, and
// only take back a review that still counts. Either way, the mark has to bear its own number.
pub fn Comparison.allows(
  self,
  marks: Timeline<Standing>,
  change: ChangeNumber,
  today: Day,
) -> Bool {
  claim result == every day: Day {
    marks.on(day) == @marks.on(day) or match marks.on(day) {
      :reviewed(by) => by == change and first_day <= day < today and @is_open_on(day)
      :reopened(by) => by == change and @on(day).standing is :reviewed(_)
      :unreviewed | :held(_) => false
    }
  }

  is_over = timeline.during(first_day, today - 1)
  allowed =
    timeline.combine(@findings(), is_over, (finding, over) => finding.next_mark(change, over))
  edits = timeline.combine(@marks, marks, (was, now) => if was == now { none } else { some(now) })
  timeline.on_every_day(edits, allowed, (new_mark, next) => new_mark is none or new_mark == next)
}

// The only mark that this change could give the day.
fn Finding.next_mark(self, change: ChangeNumber, is_over: Bool) -> Standing? {
  if @standing is :reviewed(_) { return :reopened(change) }
  if is_over and @needs_review() { :reviewed(change) } else { none }
}

// The day is waiting for an analyst. This doesn't go through `Finding.needs_review`.
pub spec fn Comparison.is_open_on(self, day: Day) -> Bool {
  match @on(day).standing {
    :unreviewed => @differs_on(day)
    :reopened(_) | :held(_) => true
    :reviewed(_) => false
  }
}
