// Every stretch as a spreadsheet, for matching against the cases of those days, or for an auditor.
import csv
import time { Date }
import server/backend
import server/http { Request, SignedIn }
import server/sheets
import server/verbs { Verbs }
import ../share/amounts
import ../share/amounts { Amount }
import ../share/days
import ./account
import ./comparison { first_day, Standing }
import ./labels { CalculatorLabel, RateLabel }
import ./office
import ./reports
import ./reports { Report, Stretch }
import ./state { database, Pair, State }
import ./timeline { Day }

pub fn add_route(edit router: backend.Router) {
  router.read("GET /stretches.csv", (_caller: SignedIn<Text>, request: Request) => {
    today = office.today(Clock.now())
    database.read(request, db => sheets.download("stretches-{today}.csv", sheet(db, today)))
  })
}

// Whatever people type goes in a column of words, which a spreadsheet won't convert.
const columns: List<(Text, csv.ColumnFormat)> = [
  ("Rate", :words),
  ("Calculator", :words),
  ("First day", :general),
  ("Last day", :general),
  ("Days", :general),
  ("Used", :general),
  ("Official", :general),
  ("Unit", :words),
  ("Wrong", :words),
  ("Status", :words),
  ("Status set by", :words),
  ("Status set on", :general),
  ("Note", :words),
]

fn sheet(db: State, today: Date) -> csv.Writer {
  var writer = csv.Writer.for_people(',', columns.map(column => column.1))
  writer.write_row(columns.map(column => column.0))
  for line in lines(db, today) {
    writer.write_row(value_cells(line) + status_cells(db, line.stretch.standing))
  }

  writer
}

data Line { pair: Pair, rate: RateLabel, calculator: CalculatorLabel, stretch: Stretch }

spec fn Line.has(self, pair: Pair, day: Day) -> Bool { @pair == pair and @stretch.has(day) }

spec fn Line.is_true_of(self, db: State, today: Date) -> Bool {
  @rate.names(db, @pair.rate)
    and @calculator.names(db, @pair.calculator)
    and @stretch.is_true_of(db.comparison(@pair))
    and @stretch.last <= today
}

fn lines(db: State, today: Date) -> List<Line> {
  claim every line in result { line.is_true_of(db, today) }

  // Each day that's wrong, held or was reviewed is on a line, and no day is on two.
  claim every pair: Pair {
    every day in first_day..=today.day_number() {
      if db.is_sound() and db.comparison(pair).is_listed_on(day) {
        any line in result { line.has(pair, day) }
      }
    }
  }

  claim are_apart(result)

  all = reports.all(db, today, reports.Filter {})
  var found = List<Line>()
  for done, report in all {
    invariant are_apart(found) and every line in found { line.is_true_of(db, today) }
    invariant every line in found {
      any i in 0..done { line.pair == all[i].pair }
    }

    invariant every i in 0..done {
      every day in first_day..=today.day_number() {
        if db.comparison(all[i].pair).is_listed_on(day) {
          any line in found { line.has(all[i].pair, day) }
        }
      }
    }

    found.append(lines_of(report))
  }

  prove every pair: Pair {
    every day in first_day..=today.day_number() {
      if db.comparison(pair).is_listed_on(day) {
        reports.is_due(db, pair, today, reports.Filter {})
      }
    }
  }

  found
}

spec fn are_apart(all: [Line]) -> Bool {
  every i in 0..all.size {
    every j in 0..i {
      all[j].pair != all[i].pair or all[j].stretch.last < all[i].stretch.first
    }
  }
}

fn lines_of(report: Report) -> List<Line> {
  claim result.size == report.stretches.size
  claim every i, line in result {
    line.pair == report.pair
      and line.rate == report.rate
      and line.calculator == report.calculator
      and line.stretch == report.stretches[i]
  }

  report.stretches.map(stretch => {
    Line { pair: report.pair, rate: report.rate, calculator: report.calculator, stretch }
  })
}

fn value_cells(line: Line) -> List<Text> {
  spec shown = line.stretch
  claim result.size == 9 and result[0] == line.rate.name and result[1] == line.calculator.name
  claim Date.parse(result[2]) == shown.first and Date.parse(result[3]) == shown.last
  claim result[4].to_int() == shown.last.day_number() - shown.first.day_number() + 1
  claim result[5] == number(shown.installed) and result[6] == number(shown.official)
  claim result[7] == line.rate.unit.name and (result[8] == "yes") == shown.is_wrong

  Line { rate, calculator, stretch, .. } = line
  [
    rate.name,
    calculator.name,
    "{stretch.first}",
    "{stretch.last}",
    "{days.count(stretch.first, stretch.last)}",
    number(stretch.installed),
    number(stretch.official),
    rate.unit.name,
    if stretch.is_wrong { "yes" } else { "no" },
  ]
}

pub fn number(amount: Amount?) -> Text { amount.map(it => amounts.plain(it)) else "" }

fn status_cells(db: State, standing: Standing) -> List<Text> {
  claim result.size == 4
  claim (result[0] == "to review") == (standing is :unreviewed | :held(_))
  claim (result[0] == "reviewed") == (standing is :reviewed(_))
  claim if standing is :reviewed(by) | :reopened(by) | :held(by) {
    db.journal.row(by) is some(entry)
      and result[1] == (db.names.row(entry.author_id) else "")
      and Date.parse(result[2]) == office.today(entry.at)
      and result[3] == entry.note
  }

  (status, change_number) = match standing {
    :unreviewed => return ["to review", "", "", ""]
    :held(by) => ("to review", by)
    :reviewed(by) => ("reviewed", by)
    :reopened(by) => ("reopened", by)
  }

  change = db.journal.get(change_number) else panic("every change is in the journal")
  [status, account.name_of(db, change.author_id), "{office.today(change.at)}", change.note]
}
