// How one calculator has followed one rate.
import icons { Icon }
import ../../share/days
import ../../share/direction { isolated }
import ../../src/account
import ../../src/reports
import ../../src/reports { Report }
import ../../src/state { CalculatorId, Pair, RateId }
import ./badges { VerdictMark }
import ./chart { PeriodPicker }
import ./chart_layout
import ./chart_layout { Period, DayWindow }
import ./facts
import ./installations { Installations }
import ./layout { Shell }
import ./official_values { OfficialValues }
import ./step_plot { PairChart }
import ./stretch_table { StretchSection }

// With `record`, the form for an installation is open.
view PairScreen(
  rate: RateId,
  calculator: CalculatorId,
  edit period: Period = :year,
  edit record: Bool = false,
) at "/rates/{rate}/{calculator}" in Shell {
  live me = await Server.account.me()
  live report = await Server.reports.one(Pair { rate, calculator })
  live window = DayWindow.recent(@period, @report.today, chart_layout.entry_dates([@report]))

  <title>{facts.pair_name(@report)}</title>
  <header>
    <hgroup>
      <h1>
        <a href="/rates/{rate}">{isolated(@report.rate.name)}</a>
        <span class="muted">" in "</span>
        <a href="/calculators/{calculator}">{isolated(@report.calculator.name)}</a>
      </h1>
    </hgroup>
    <a class="button ghost" href="/journal?rate={rate}">
      <Icon name={icons.scroll_text}/>"The rate's journal"
    </a>
  </header>
  if facts.unofficial_since(@report) is some(day) {
    <p class="alert warning">
      "It was in use on {days.show(day)}, when there's no official value. Such days can't be checked until an analyst enters one."
    </p>
  }
  <Figures report={@report}/>
  <section>
    <header><h2>"The two histories"</h2><PeriodPicker period={edit @period}/></header>
    <PairChart window={@window} report={@report}/>
  </section>
  <StretchSection reports={[@report]} without={["rate", "calculator"]}/>
  <Installations
    report={@report}
    may_edit={@me.allowed.has(:edit_installed)}
    is_recording={edit @record}
  />
  <OfficialValues
    rate={@report.rate}
    values={@report.official}
    today={@report.today}
    may_edit={@me.allowed.has(:edit_official)}
  />
}

view Figures(report: Report) {
  (unit, today) = (report.rate.unit, report.today)

  <dl class="stats">
    <div>
      <dt>"Official today"</dt><dd>{facts.show(unit, facts.official_on(report, today)?.value)}</dd>
    </div>
    <div>
      <dt>"Installed today"</dt>
      <dd>{facts.show(unit, facts.installed_on(report, today))}</dd>
      <dd><VerdictMark verdict={facts.verdict_today(report)}/></dd>
    </div>
    <div><dt>"Wrong days in all"</dt><dd>{facts.wrong_days(report).with_commas()}</dd></div>
    <div><dt>"Days to review"</dt><dd>{facts.open_days(report).with_commas()}</dd></div>
  </dl>
}
