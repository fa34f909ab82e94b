// The table of what a calculator has used, from which a developer records and corrects that.
import fields
import icons { Icon }
import extra/data_table
import ../../share/days
import ../../share/direction { isolated }
import ../../src/installed { Installation }
import ../../src/reports { Report }
import ./form_parts { EntryButtons }
import ./installation_forms { CorrectInstallationDialog, RecordDialog, WithdrawInstallationDialog }

data Row { saved: Installation }

Row is fields.Fields

const columns = [
  data_table.column("saved.from", "In use from"),
  data_table.column("value", "Value", numeric: true, cell_class: "card-top", has_data: false),
  data_table.column("saved.release", "Release", cell_class: "wrap"),
  data_table.actions_column("Corrections", width: 96),
]

type Open = nothing | correcting(Installation) | withdrawing(Installation)

pub view Installations(report: Report, may_edit: Bool, edit is_recording: Bool) {
  live table = data_table.table(
    report.installed.map(saved => Row { saved }),
    row => "{row.saved.from}",
    columns,
    default_sort: "-saved.from",
  )
  var open = Open.nothing

  // If someone else withdraws it, its dialog stays open, and the server says what happened.
  fn latest(installation: Installation) -> Installation {
    report.installed.first_where(it => it.from == installation.from) else installation
  }

  <section class="installations">
    <header>
      <h2>"Installed values"</h2>
      if may_edit {
        <button class="primary" on.click={@is_recording = true}>
          <Icon name={icons.plus}/>
          "Record an installation"
        </button>
      }
    </header>
    <data_table.Table
      table={@table}
      label="Installed values"
      empty="Nothing has been recorded yet."
    >
      view cell(row, field) {
        saved = row.saved
        match field {
          "saved.from" => "{days.show(saved.from)}"
          "value" => match saved.in_use {
            :using(amount) => <strong>{report.rate.unit.show(amount)}</strong>
            :stopped => <span class="muted">"Stopped using it"</span>
          }
          "saved.release" => "{isolated(saved.release)}"
          else => if may_edit {
            <EntryButtons
              name="the installation of {days.show(saved.from)}"
              on.correct={@open = :correcting(saved)}
              on.withdraw={@open = :withdrawing(saved)}
            />
          }
        }
      }
    </data_table.Table>
    if @table.page_count > 1 {
      <data_table.Footer table={@table} label="Pages of installations"/>
    }
  </section>

  if @is_recording and may_edit {
    <RecordDialog report={report} on.close={@is_recording = false}/>
  }
  match @open {
    :nothing => {}
    :correcting(saved) => <CorrectInstallationDialog
      report={report}
      saved={latest(saved)}
      on.close={@open = :nothing}
    />
    :withdrawing(saved) => <WithdrawInstallationDialog
      report={report}
      saved={latest(saved)}
      on.close={@open = :nothing}
    />
  }
}
