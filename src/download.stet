// Every stretch as a spreadsheet, for matching against the cases of those days, or for an auditor.
import csv
import time { Date }
import server/backend
import server/http { Request, SignedIn }
import server/sheets
import server/verbs { Verbs }
import ../share/amounts
import ../share/amounts { Amount }
import ../share/days
import ./account
import ./office
import ./reports
import ./reports { Report, Stretch }
import ./state { database, State }

pub fn add_route(edit router: backend.Router) {
  router.read("GET /stretches.csv", (_caller: SignedIn<Text>, request: Request) => {
    today = office.today(Clock.now())
    database.read(request, db => sheets.download("stretches-{today}.csv", sheet(db, today)))
  })
}

const headings: List<Text> = [
  "Rate", "Calculator", "First day", "Last day", "Days", "Used", "Official", "Unit", "Wrong",
  "Status", "Status set by", "Status set on", "Note",
]

fn sheet(db: State, today: Date) -> csv.Writer {
  var writer = csv.Writer.for_people(',', [:words, :words])
  writer.write_row(headings)
  for report in reports.all(db, today, reports.Filter {}) {
    for stretch in report.stretches {
      writer.write_row(value_cells(report, stretch) + status_cells(db, stretch))
    }
  }

  writer
}

fn value_cells(report: Report, stretch: Stretch) -> List<Text> {
  [
    report.rate.name,
    report.calculator.name,
    "{stretch.first}",
    "{stretch.last}",
    "{days.count(stretch.first, stretch.last)}",
    number(stretch.installed),
    number(stretch.official),
    report.rate.unit.name,
    if stretch.is_wrong { "yes" } else { "no" },
  ]
}

fn number(amount: Amount?) -> Text {
  amount.map(it => amounts.digits(it).replace(",", "")) else ""
}

fn status_cells(db: State, stretch: Stretch) -> List<Text> {
  (status, change_number) = match stretch.standing {
    :unreviewed => return ["to review", "", "", ""]
    :reviewed(by) => ("reviewed", by)
    :reopened(by) => ("reopened", by)
  }

  change = db.journal.get(change_number) else panic("every change is in the journal")
  [status, account.name_of(db, change.author_id), "{office.today(change.at)}", change.note]
}
