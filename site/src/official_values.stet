// The table of a rate's official values, from which an analyst enters and corrects them.
import fields
import icons { Icon }
import time { Date }
import extra/data_table
import ../../share/days
import ../../share/direction { isolated }
import ../../src/labels { RateLabel }
import ../../src/official { OfficialValue }
import ./form_parts { EntryButtons }
import ./official_forms { CorrectValueDialog, EnterValueDialog, WithdrawValueDialog }

data Row { saved: OfficialValue }

Row is fields.Fields

const columns = [
  data_table.column("saved.from", "Takes effect"),
  data_table.column("saved.value", "Value", cell_class: "card-top"),
  data_table.column("saved.announced", "Announced"),
  data_table.column("saved.source", "Source", cell_class: "wrap"),
  data_table.actions_column("Corrections", width: 96),
]

type Open = nothing | entering | correcting(OfficialValue) | withdrawing(OfficialValue)

pub view OfficialValues(rate: RateLabel, values: List<OfficialValue>, today: Date, may_edit: Bool) {
  live table = data_table.table(
    values.map(saved => Row { saved }),
    row => "{row.saved.from}",
    columns,
    default_sort: "-saved.from",
  )
  live current = values.last_where(value => value.from <= today)
  var open = Open.nothing

  // If someone else withdraws the value, its dialog stays open, and the server says what happened.
  fn latest(value: OfficialValue) -> OfficialValue {
    values.first_where(it => it.from == value.from) else value
  }

  <section class="official-values">
    <header>
      <h2>"Official values"</h2>
      if may_edit {
        <button class="primary" on.click={@open = :entering}>
          <Icon name={icons.plus}/>
          "Enter a value"
        </button>
      }
    </header>
    <data_table.Table table={@table} label="Official values" empty="No value has been entered yet.">
      view cell(row, field) {
        value = row.saved
        match field {
          "saved.from" => {
            "{days.show(value.from)} "
            if value == @current { <span class="badge primary after-text">"In force"</span> }
            if value.from > today { <span class="badge after-text">"Coming"</span> }
          }
          "saved.value" => <strong>{rate.unit.show(value.value)}</strong>
          "saved.announced" => <Announcement value={value}/>
          "saved.source" => "{isolated(value.source)}"
          else => if may_edit {
            <EntryButtons
              name="the value from {days.show(value.from)}"
              on.correct={@open = :correcting(value)}
              on.withdraw={@open = :withdrawing(value)}
            />
          }
        }
      }
    </data_table.Table>
    if @table.page_count > 1 {
      <data_table.Footer table={@table} label="Pages of official values"/>
    }
  </section>

  match @open {
    :nothing => {}
    :entering => <EnterValueDialog rate={rate} on.close={@open = :nothing}/>
    :correcting(value) => <CorrectValueDialog
      rate={rate}
      saved={latest(value)}
      on.close={@open = :nothing}
    />
    :withdrawing(value) => <WithdrawValueDialog
      rate={rate}
      saved={latest(value)}
      on.close={@open = :nothing}
    />
  }
}

view Announcement(value: OfficialValue) {
  announced = value.announced else return
  days_late = time.days_between(value.from, announced)

  "{days.show(announced)} "
  if days_late > 0 {
    <span class="badge warning after-text">"{days.show_count(days_late)} late"</span>
  }
}
