// One calculator, and how it has followed each of its rates.
import icons { Icon }
import widgets/menus
import ../../share/direction { isolated }
import ../../src/account
import ../../src/calculators
import ../../src/loads
import ../../src/rates { ListedRate }
import ../../src/reports { Report }
import ../../src/state { CalculatorId }
import ./badges { PairName }
import ./calculator_form { EditCalculatorDialog }
import ./chart { Chart, InstalledLane, OfficialLane, PeriodPicker }
import ./chart_layout
import ./chart_layout { Period, DayWindow }
import ./facts
import ./layout { Shell }
import ./load_table { Loads }
import ./stretch_table { StretchSection }

view CalculatorScreen(
  id: CalculatorId,
  edit period: Period = :year,
) at "/calculators/{id}" in Shell {
  live me = await Server.account.me()
  live details = await Server.calculators.one(id)
  live uses = await Server.reports.list(none, id)
  live every_rate = await Server.rates.list()
  live every_load = await Server.loads.list(id)
  live may_edit = @me.allowed.has(:edit_installed)
  var is_editing = false

  <title>{isolated(@details.name)}</title>
  <header>
    <hgroup><h1>{isolated(@details.name)}</h1><p>{isolated(@details.description)}</p></hgroup>
    <a class="button ghost" href="/journal?calculator={id}">
      <Icon name={icons.scroll_text}/>
      "Its journal"
    </a>
    if @may_edit {
      <button class="ghost" on.click={@is_editing = true}>
        <Icon name={icons.pencil}/>
        "Edit details"
      </button>
      <RateMenu calculator={id} choices={@every_rate}/>
    }
  </header>
  if @uses.is_empty() {
    <p class="empty">"No rate has been recorded for this calculator. A developer does that."</p>
  } else {
    <Histories uses={@uses} period={edit @period}/>
    <StretchSection reports={@uses} without={["calculator"]}/>
  }
  <Loads calculator={id} name={@details.name} loads={@every_load} allowed={@me.allowed}/>
  if @is_editing {
    <EditCalculatorDialog id={id} details={@details} on.close={@is_editing = false}/>
  }
}

view RateMenu(calculator: CalculatorId, choices: List<ListedRate>) {
  <menus.Menu class="primary">
    view label() { "Record an installation" <Icon name={icons.chevron_down}/> }
    for rate in choices {
      <menus.MenuLink href="/rates/{rate.id}/{calculator}?record=true">
        {isolated(rate.details.name)}
      </menus.MenuLink>
    }
    if choices.is_empty() {
      <menus.MenuItem disabled on.click={}>"An analyst has to add a rate first"</menus.MenuItem>
    }
  </menus.Menu>
}

view Histories(uses: List<Report>, edit period: Period) {
  today = uses.first()?.today else return
  window = DayWindow.recent(@period, today, chart_layout.entry_dates(uses))

  <section>
    <header><h2>"Official and installed"</h2><PeriodPicker period={edit @period}/></header>
    <Chart window={window}>
      for report in uses {
        <OfficialLane window={window} unit={report.rate.unit} values={report.official}>
          <a href={facts.pair_link(report.pair)}>{isolated(report.rate.name)}</a>
          <small class="detail">"Official"</small>
        </OfficialLane>
        <InstalledLane window={window} report={report}>
          <PairName report={report}>"Installed"</PairName>
        </InstalledLane>
      }
    </Chart>
  </section>
}
