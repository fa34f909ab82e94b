// The table of a calculator's loads of cases, from which one is added or withdrawn.
import fields
import icons { Icon }
import extra/data_table
import ../../share/days
import ../../share/direction { isolated }
import ../../src/access { Action }
import ../../src/loads { ListedLoad }
import ../../src/state { CalculatorId }
import ./change_list
import ./load_forms { LoadDialog, WithdrawLoadDialog }

data Row { listed: ListedLoad }

Row is fields.Fields

const columns = [
  data_table.column("listed.number", "Load"),
  data_table.column("listed.load.count", "Cases"),
  data_table.column("listed.load.first", "Days"),
  data_table.column("listed.at", "Loaded", cell_class: "wrap"),
  data_table.actions_column("Withdrawal"),
]

type Open = nothing | loading | withdrawing(ListedLoad)

pub view Loads(
  calculator: CalculatorId,
  name: Str,
  loads: List<ListedLoad>,
  allowed: List<Action>,
) {
  live table = data_table.table(
    loads.map(listed => Row { listed }),
    row => "{row.listed.number}",
    columns,
    default_sort: "-listed.number",
  )
  var open = Open.nothing

  <section class="loads">
    <header>
      <h2>"Loads of cases"</h2>
      if allowed.has(:load_cases) {
        <button on.click={@open = :loading}><Icon name={icons.upload}/>"Load cases"</button>
      }
    </header>
    <data_table.Table
      table={@table}
      label="Loads"
      empty="No cases have been loaded. A developer does that."
    >
      view cell(row, field) {
        listed = row.listed
        match field {
          "listed.number" => {
            "#{listed.number} "
            if listed.is_withdrawn { <span class="badge after-text">"Withdrawn"</span> }
          }
          "listed.load.count" => "{listed.load.count.with_commas()}"
          "listed.load.first" => "{days.show_span(listed.load.first, listed.load.last)}"
          "listed.at" => "{isolated(listed.author)}, {change_list.moment(listed.at)}"
          else => if allowed.has(:withdraw_loads) and not listed.is_withdrawn {
            <button
              class="ghost icon small"
              aria-label="Withdraw load #{listed.number}"
              data-tip="Withdraw"
              on.click={@open = :withdrawing(listed)}
            >
              <Icon name={icons.trash_2}/>
            </button>
          }
        }
      }
    </data_table.Table>
    if @table.page_count > 1 { <data_table.Footer table={@table} label="Pages of loads"/> }
  </section>

  match @open {
    :nothing => {}
    :loading => <LoadDialog calculator={calculator} name={name} on.close={@open = :nothing}/>
    :withdrawing(listed) => <WithdrawLoadDialog listed={listed} on.close={@open = :nothing}/>
  }
}
