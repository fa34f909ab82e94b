// One rate: its official values, and how each calculator has followed them.
import icons { Icon }
import ../../share/direction { isolated }
import ../../src/account
import ../../src/labels { RateLabel }
import ../../src/rates
import ../../src/reports
import ../../src/state { RateId }
import ./badges { PairName }
import ./chart { Chart, InstalledLane, OfficialLane, PeriodPicker }
import ./chart_layout
import ./chart_layout { Period, DayWindow }
import ./layout { Shell }
import ./official_values { OfficialValues }
import ./rate_form { EditRateDialog }
import ./stretch_table { StretchSection }

view RateScreen(id: RateId, edit period: Period = :year) at "/rates/{id}" in Shell {
  live me = await Server.account.me()
  live page = await Server.rates.one(id)
  live uses = await Server.reports.list(id, none)
  live may_edit = @me.allowed.has(:edit_official)
  live rate = RateLabel { id, name: @page.details.name, unit: @page.details.unit }
  live dates = chart_layout.entry_dates(@uses) + @page.values.map(it => it.from)
  live window = DayWindow.recent(@period, @page.today, @dates)
  var is_editing = false

  <title>{isolated(@rate.name)}</title>
  <header>
    <hgroup><h1>{isolated(@rate.name)}</h1><p>{isolated(@page.details.description)}</p></hgroup>
    <a class="button ghost" href="/journal?rate={id}">
      <Icon name={icons.scroll_text}/>"Its journal"
    </a>
    if @may_edit {
      <button class="ghost" on.click={@is_editing = true}>
        <Icon name={icons.pencil}/>
        "Edit details"
      </button>
    }
  </header>
  if not @dates.is_empty() {
    <section>
      <header><h2>"Official and installed"</h2><PeriodPicker period={edit @period}/></header>
      <Chart window={@window}>
        <OfficialLane window={@window} unit={@rate.unit} values={@page.values}>
          "Official"
        </OfficialLane>
        for report in @uses {
          <InstalledLane window={@window} report={report}>
            <PairName report={report}>{isolated(report.calculator.name)}</PairName>
          </InstalledLane>
        }
      </Chart>
    </section>
  }
  <OfficialValues rate={@rate} values={@page.values} today={@page.today} may_edit={@may_edit}/>
  if not @uses.is_empty() { <StretchSection reports={@uses} without={["rate"]}/> }
  if @is_editing {
    <EditRateDialog
      id={id}
      details={@page.details}
      has_values={@page.has_values}
      on.close={@is_editing = false}
    />
  }
}
