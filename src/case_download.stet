// Every affected case as a spreadsheet, with a line for each rate that affects it.
import csv
import time { Date }
import server/backend
import server/http { SignedIn }
import server/sheets
import server/verbs { Verbs }
import ./cases { AffectedCase, ShownCheck }
import ./download
import ./office
import ./reports
import ./reports { Report }
import ./state { database, State }

// There's no limit to how many cases there are, so the file is sent as it's written.
pub fn add_route(edit router: backend.Router) {
  router.stream("GET /cases.csv", (_caller: SignedIn<Text>, edit out: http.Stream) => {
    (db, today) = (database.state(), office.today(Clock.now()))
    head = http.bytes(200, sheets.content_type, []).as_attachment("cases-{today}.csv")
    out.send_with(head, to => write_sheet(db, today, chunk => to.add(chunk)))
  })
}

const columns: List<(Text, csv.ColumnFormat)> = [
  ("Folio", :words),
  ("Calculator", :words),
  ("Day", :general),
  ("Rate", :words),
  ("Used", :general),
  ("Official", :general),
  ("Outcome", :words),
  ("Amount", :general),
  ("Checked by", :words),
  ("Checked on", :general),
]

const chunk_size = 65_536

fn write_sheet<E>(db: State, today: Date, add: fn([u8]) fails E) fails E {
  add("\u{feff}")  // Excel needs this to know that it's UTF-8.
  var writer = csv.Writer.for_people(',', columns.map(column => column.1))
  writer.write_row(columns.map(column => column.0))
  for report in reports.all(db, today, reports.Filter {}) {
    (pair, comparison) = (report.pair, db.comparison(report.pair))
    for stretch in report.stretches {
      for row in db.cases_on(
        pair.calculator,
        stretch.first.day_number(),
        stretch.last.day_number(),
      ) {
        case = AffectedCase(db, pair.rate, row.key(), row.value(), comparison, today)
        writer.write_row(case_cells(report, case) + check_cells(case.check))
        if writer.pending_bytes() >= chunk_size { add(writer.take_text()) }
      }
    }
  }

  add(writer.take_text())
}

fn case_cells(report: Report, case: AffectedCase) -> List<Text> {
  [
    case.folio,
    report.calculator.name,
    "{case.day}",
    report.rate.name,
    download.number(case.installed),
    download.number(case.official),
  ]
}

// A lapsed check has no amount, so that a sum of the column leaves it out.
fn check_cells(shown: ShownCheck?) -> List<Text> {
  check = shown else return ["unchecked", "", "", ""]
  (outcome, amount) = match check.outcome {
    _ if check.has_lapsed => ("lapsed", "")
    :no_change => ("no change", "")
    :refund(pesos) => ("refund", "{pesos}")
    :charge(pesos) => ("charge", "{pesos}")
  }

  [outcome, amount, check.author, "{office.today(check.at)}"]
}
