// What the screens read off a report.
import time { Date }
import ../../share/amounts { Amount, Unit }
import ../../share/days
import ../../share/direction { isolated }
import ../../src/installed { Installation }
import ../../src/official { OfficialValue }
import ../../src/reports { Report, Stretch }
import ../../src/state { Pair }

pub table Status | label: Str  | tone: Literal {
  to_review      | "To review" | "danger"
  reopened       | "Reopened"  | "warning"
  reviewed       | "Reviewed"  | "success"
}

pub fn status(stretch: Stretch) -> Status {
  match stretch.standing {
    :unreviewed | :held(_) => :to_review
    :reopened(_) => :reopened
    :reviewed(_) => :reviewed
  }
}

pub fn length(stretch: Stretch) -> Int { days.count(stretch.first, stretch.last) }

pub fn official_on(report: Report, day: Date) -> OfficialValue? {
  report.official.last_where(value => value.from <= day)
}

pub fn amount(installation: Installation) -> Amount? {
  if installation.in_use is :using(value) { value } else { none }
}

pub fn installed_on(report: Report, day: Date) -> Amount? {
  amount(try report.installed.last_where(it => it.from <= day))
}

pub table Verdict | label: Str          | tone: Literal {
  wrong           | "Wrong"             | "danger"
  unofficial      | "No official value" | "warning"
  right           | "Right"             | "success"
  unused          | "Not in use"        | "muted"
}

// The page never compares values itself. Today is wrong if the server has listed it as wrong.
pub fn verdict_today(report: Report) -> Verdict {
  if report.stretches.any(it => it.is_wrong and it.last == report.today) { return :wrong }
  if installed_on(report, report.today) is none { return :unused }
  if official_on(report, report.today) is none { :unofficial } else { :right }
}

// The first day that the calculator used the rate, if there's no official value for that day.
pub fn unofficial_since(report: Report) -> Date? {
  first_use = (try report.installed.first_where(it => amount(it) is not none)).from
  if official_on(report, first_use) is none { first_use } else { none }
}

// The days that an analyst has yet to review, including those that are held or reopened.
pub fn open_days(report: Report) -> Int {
  report.stretches.filter(it => status(it) is not :reviewed).sum(length)
}

pub fn wrong_days(report: Report) -> Int { report.stretches.filter(it => it.is_wrong).sum(length) }

// How many of some reports are in each state today, and their days to review.
pub data Summary { in_use: Int, wrong: Int, unofficial: Int, open_days: Int }

pub fn summary(reports: [Report]) -> Summary {
  verdicts = reports.map(report => verdict_today(report))
  Summary {
    in_use: verdicts.count(it => it is not :unused),
    wrong: verdicts.count(it => it is :wrong),
    unofficial: verdicts.count(it => it is :unofficial),
    open_days: reports.sum(open_days),
  }
}

pub fn show(unit: Unit, value: Amount?) -> Text { value.map(it => unit.show(it)) else "None" }

pub fn show_cases(count: Int) -> Text { count.with_noun("case", "cases") }

pub fn pair_name(report: Report) -> Text {
  "{isolated(report.rate.name)} in {isolated(report.calculator.name)}"
}

pub fn pair_link(pair: Pair) -> Href { "/rates/{pair.rate}/{pair.calculator}" }

pub fn stretch_link(pair: Pair, day: Date) -> Href {
  "/stretches/{pair.rate}/{pair.calculator}/{day}"
}
