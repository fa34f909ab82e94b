// The list of rates and limits.
import fields
import icons { Icon }
import time { Date }
import extra/data_table { DataTable }
import ../../share/days
import ../../share/direction { isolated }
import ../../src/account
import ../../src/rates { ListedRate }
import ../../src/reports { Report }
import ./badges { TodayMark }
import ./facts
import ./facts { Summary }
import ./layout { Shell }
import ./rate_form { NewRateDialog }

data Row {
  id: Text,
  name: Text,
  description: Text,
  value: Text,
  since: Date?,
  next: Text,
  summary: Summary,
}

Row is fields.Fields

fn Row.new(rate: ListedRate, uses: [Report]) -> Row {
  unit = rate.details.unit
  Row {
    id: Text(rate.id),
    name: rate.details.name,
    description: rate.details.description,
    value: rate.current.map(it => unit.show(it.value)) else "None",
    since: rate.current?.from,
    next: rate.next.map(it => "{unit.show(it.value)} from {days.show(it.from)}") else "",
    summary: facts.summary(uses.filter(report => report.pair.rate == rate.id)),
  }
}

const columns = [
  data_table.column("name", "Rate or limit", cell_class: "wrap", also_shows: ["description"]),
  data_table.column("value", "Official today", sortable: false, numeric: true),
  data_table.column("since", "Since"),
  data_table.column("next", "Next change", sortable: false),
  data_table.column("summary.wrong", "Calculators today"),
  data_table.column("summary.open_days", "Days to review"),
]

view RatesScreen() at "/rates" in Shell {
  live me = await Server.account.me()
  live listed = await Server.rates.list()
  live uses = await Server.reports.list(none, none)
  live table = data_table.table(@listed.map(rate => Row(rate, @uses)), row => row.id, columns)
  var is_adding = false

  <title>"Rates and limits"</title>
  <header>
    <hgroup><h1>"Rates and limits"</h1><p>"What the calculators should be using."</p></hgroup>
    if @me.allowed.has(:edit_official) {
      <button class="primary" on.click={@is_adding = true}>
        <Icon name={icons.plus}/>
        "Add a rate"
      </button>
    }
  </header>
  <DataTable table={@table} label="Rates and limits" empty="No rates yet. An analyst adds them.">
    view cell(row, field) {
      match field {
        "name" => {
          <a class="row-link" href="/rates/{row.id}">{isolated(row.name)}</a>
          <small class="detail">{isolated(row.description)}</small>
        }
        "since" => if row.since is some(day) { {days.show(day)} }
        "summary.wrong" => <TodayMark summary={row.summary}/>
        else => "{@table.cell_text(row, field)}"
      }
    }
  </DataTable>
  if @is_adding { <NewRateDialog on.close={@is_adding = false}/> }
}
