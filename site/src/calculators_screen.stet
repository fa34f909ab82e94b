// The list of calculators.
import fields
import icons { Icon }
import extra/data_table { DataTable }
import ../../share/direction { isolated }
import ../../src/account
import ../../src/calculators { ListedCalculator }
import ../../src/reports { Report }
import ./badges { TodayMark }
import ./calculator_form { NewCalculatorDialog }
import ./facts
import ./facts { Summary }
import ./layout { Shell }

data Row { id: Text, name: Text, description: Text, summary: Summary }

Row is fields.Fields

fn Row.new(calculator: ListedCalculator, uses: [Report]) -> Row {
  Row {
    id: Text(calculator.id),
    name: calculator.details.name,
    description: calculator.details.description,
    summary: facts.summary(uses.filter(report => report.pair.calculator == calculator.id)),
  }
}

const columns = [
  data_table.column("name", "Calculator", cell_class: "wrap", also_shows: ["description"]),
  data_table.column("summary.wrong", "Rates today"),
  data_table.column("summary.open_days", "Days to review"),
]

view CalculatorsScreen() at "/calculators" in Shell {
  live me = await Server.account.me()
  live listed = await Server.calculators.list()
  live uses = await Server.reports.list(none, none)
  live table = data_table.table(@listed.map(it => Row(it, @uses)), row => row.id, columns)
  var is_adding = false

  <title>"Calculators"</title>
  <header>
    <hgroup><h1>"Calculators"</h1><p>"The systems that use the rates and limits."</p></hgroup>
    if @me.allowed.has(:edit_installed) {
      <button class="primary" on.click={@is_adding = true}>
        <Icon name={icons.plus}/>
        "Add a calculator"
      </button>
    }
  </header>
  <DataTable table={@table} label="Calculators" empty="No calculators yet. A developer adds them.">
    view cell(row, field) {
      match field {
        "name" => {
          <a class="row-link" href="/calculators/{row.id}">{isolated(row.name)}</a>
          <small class="detail">{isolated(row.description)}</small>
        }
        "summary.wrong" => <TodayMark summary={row.summary}/>
        else => "{@table.cell_text(row, field)}"
      }
    }
  </DataTable>
  if @is_adding { <NewCalculatorDialog on.close={@is_adding = false}/> }
}
