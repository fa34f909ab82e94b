// A stretch's cases, a page at a time, and what's owed on them.
import fields
import extra/data_table
import extra/data_table { Query }
import ../../share/amounts
import ../../share/days
import ../../share/direction { isolated }
import ../../src/cases { AffectedCase, CasePage }
import ../../src/reports { Report, Stretch }
import ../../src/state { Tally }
import ./check_forms { CheckButton, CheckDialog, CheckMark, CheckRestButton }

data Row { case: AffectedCase }

Row is fields.Fields

const columns = [
  data_table.column("case.folio", "Folio", sortable: false, cell_class: "wrap"),
  data_table.column("case.day", "Day", sortable: false),
  data_table.column("check", "Check", sortable: false, cell_class: "wrap", has_data: false),
  data_table.actions_column("Checking", width: 112),
]

pub view CaseSection(
  report: Report,
  stretch: Stretch,
  page: CasePage,
  query: Query,
  may_check: Bool,
  on.query: Query,
) {
  live table = data_table.table(
    page.rows.map(case => Row { case }),
    row => row.case.folio,
    columns,
    query,
    server_total: page.tally.cases,
    is_loading: page.query != query,
    on.query: on.query(value),
  )
  var checking: AffectedCase? = none

  // If it leaves this page, its dialog stays open, and the server says whether it has changed.
  fn latest(case: AffectedCase) -> AffectedCase {
    page.rows.first_where(it => it.folio == case.folio) else case
  }

  <section class="cases">
    <header>
      <h2>"Cases"</h2>
      if may_check and page.tally.cases > 0 and stretch.standing is not :reviewed(_) {
        <CheckRestButton pair={report.pair} stretch={stretch} page={page}/>
      }
    </header>
    if page.tally.cases == 0 {
      <p class="empty">"No cases have been loaded for these days."</p>
    } else {
      <Totals tally={page.tally}/>
      <data_table.Table table={@table} label="Cases">
        view cell(row, field) {
          case = row.case
          match field {
            "case.folio" => "{isolated(case.folio)}"
            "case.day" => "{days.show(case.day)}"
            "check" => <CheckMark check={case.check}/>
            else => if may_check {
              <CheckButton case={case} name={case.folio} on.open={@checking = case}/>
            }
          }
        }
      </data_table.Table>
      if page.tally.cases > Query {}.page_size or @table.page_count > 1 {
        <data_table.Footer table={@table} label="Pages of cases"/>
      }
    }
  </section>

  if @checking is some(case) {
    <CheckDialog rate={report.rate} case={latest(case)} on.close={@checking = none}/>
  }
}

view Totals(tally: Tally) {
  <dl class="stats">
    <div>
      <dt>"Checked"</dt><dd>"{tally.checked.with_commas()} of {tally.cases.with_commas()}"</dd>
    </div>
    <div><dt>"To refund"</dt><dd>{amounts.show_cents(tally.to_refund)}</dd></div>
    <div><dt>"To charge"</dt><dd>{amounts.show_cents(tally.to_charge)}</dd></div>
  </dl>
}
