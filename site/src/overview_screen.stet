// The first screen: what's wrong now, what's waiting for review or has no official value, and
// what's about to change.
import ../../share/days
import ../../share/direction { isolated }
import ../../src/account
import ../../src/cases
import ../../src/rates { ListedRate }
import ../../src/reports { Report }
import ./chart { Chart, InstalledLane, PeriodPicker }
import ./chart_layout
import ./chart_layout { Period, DayWindow }
import ./facts
import ./layout { Shell }
import ./overview_lists { ComingUp, ReviewQueue, UnofficialDays, WrongToday }

view OverviewScreen(edit period: Period = :year) at "/" in Shell {
  live me = await Server.account.me()
  live uses = await Server.reports.list(none, none)
  live every_rate = await Server.rates.list()
  live cases_to_check = await Server.cases.count_to_check()

  <title>"Overview"</title>
  <header>
    <hgroup>
      <h1>"Overview"</h1>
      if @uses.first() is some(report) { <p>"As of {days.show(report.today)}, in Mexico City"</p> }
    </hgroup>
  </header>
  if @uses.is_empty() {
    <GettingStarted may_invite={@me.allowed.has(:manage_people)}/>
  } else {
    <Figures uses={@uses} every_rate={@every_rate} cases_to_check={@cases_to_check}/>
    <div class="columns">
      <WrongToday uses={@uses}/>
      <ReviewQueue uses={@uses}/>
      <ComingUp uses={@uses} every_rate={@every_rate}/>
    </div>
    <UnofficialDays uses={@uses}/>
    <EveryUse uses={@uses} period={edit @period}/>
  }
}

view Figures(uses: List<Report>, every_rate: List<ListedRate>, cases_to_check: Int) {
  summary = facts.summary(uses)
  open = uses.flat_map(report => report.stretches).filter(it => facts.status(it) is not :reviewed)
  reopened = open.filter(it => facts.status(it) is :reopened).sum(facts.length)

  <dl class="stats">
    <div>
      <dt>"Wrong today"</dt>
      <dd class.danger={summary.wrong > 0}>"{summary.wrong}"</dd>
      <dd>"of {summary.in_use.with_noun("installed value", "installed values")}"</dd>
    </div>
    <div>
      <dt>"Days to review"</dt>
      <dd>{summary.open_days.with_commas()}</dd>
      <dd>"in {open.size.with_noun("stretch", "stretches")}"</dd>
    </div>
    <div>
      <dt>"Reopened"</dt>
      <dd class.warning={reopened > 0}>{reopened.with_commas()}</dd>
      <dd>"of those days"</dd>
    </div>
    <div>
      <dt>"Cases to check"</dt>
      <dd>{cases_to_check.with_commas()}</dd>
      <dd>"once for each rate"</dd>
    </div>
    <div>
      <dt>"About to change"</dt>
      <dd>"{every_rate.count(rate => rate.next is not none)}"</dd>
      <dd>"of {every_rate.size.with_noun("rate", "rates")}"</dd>
    </div>
  </dl>
}

view EveryUse(uses: List<Report>, edit period: Period) {
  today = uses.first()?.today else return
  window = DayWindow.recent(@period, today, chart_layout.entry_dates(uses))

  <section>
    <header><h2>"What each calculator used"</h2><PeriodPicker period={edit @period}/></header>
    <Chart window={window}>
      for report in uses {
        <InstalledLane window={window} report={report}>
          <a href={facts.pair_link(report.pair)}>
            {isolated(report.rate.name)}
            <small class="detail">{isolated(report.calculator.name)}</small>
          </a>
        </InstalledLane>
      }
    </Chart>
  </section>
}

view GettingStarted(may_invite: Bool) {
  <div class="card stack getting-started">
    <h2>"There's nothing to compare yet"</h2>
    <ol>
      if may_invite {
        <li>"You " <a href="/people">"invite an analyst and a developer"</a> "."</li>
      }
      <li>"An analyst " <a href="/rates">"adds a rate"</a> ", and enters its official values."</li>
      <li>
        "A developer "
        <a href="/calculators">"adds a calculator"</a>
        ", and records the day that it began using each value."
      </li>
      <li>
        "Every day on which the two differ is then listed here, until an analyst has reviewed it."
      </li>
    </ol>
  </div>
}
