// One stretch: what happened, and what has been done about it.
import time { Date }
import extra/data_table { Query }
import ../../share/amounts { Amount, Unit }
import ../../share/days
import ../../share/direction { isolated }
import ../../src/account
import ../../src/cases
import ../../src/journal { ListedChange }
import ../../src/reports { Report, Stretch }
import ../../src/reviews
import ../../src/state { CalculatorId, Pair, RateId }
import ./badges { StatusBadge }
import ./case_table { CaseSection }
import ./change_list { ChangeList }
import ./chart_layout { DayWindow }
import ./facts
import ./layout { Shell }
import ./review_forms { ReviewPanel }
import ./step_plot { PairChart }

// It's found by any of its days, so that a link still works after its ends have moved.
view StretchScreen(
  rate: RateId,
  calculator: CalculatorId,
  day: Date,
  edit case_page: Int = 1,
  edit page_size: Int = 25,
) at "/stretches/{rate}/{calculator}/{day}" in Shell {
  live me = await Server.account.me()
  live page = await Server.reviews.stretch(Pair { rate, calculator }, day)
  live listed = await Server.cases.in_stretch(Pair { rate, calculator }, day, Query {
    page: @case_page,
    page_size: @page_size,
  })

  live report = @page.report
  live stretch = @page.stretch
  live span = days.show_span(@stretch.first, @stretch.last)

  <title>"{isolated(@report.rate.name)}, {@span}"</title>
  <header>
    <hgroup>
      <h1>{@span}</h1>
      <p>
        <a href={facts.pair_link(@report.pair)}>{facts.pair_name(@report)}</a>
      </p>
    </hgroup>
    <div class="standing"><StatusBadge stretch={@stretch}/></div>
  </header>
  <Figures unit={@report.rate.unit} stretch={@stretch}/>
  <section>
    <h2>"The two histories"</h2>
    <PairChart
      window={DayWindow.around(@stretch.first, @stretch.last, @report.today)}
      report={@report}
      current={@stretch}
    />
  </section>
  <CaseSection
    report={@report}
    stretch={@stretch}
    page={@listed}
    query={Query { page: @case_page, page_size: @page_size }}
    may_check={@me.allowed.has(:check_cases)}
    on.query={(@case_page, @page_size) = (value.page, value.page_size)}
  />
  <div class="columns">
    <section>
      <h2>"What happened"</h2>
      <div class="account">
        for sentence in explain(@report, @stretch, @page.story) { <p>{sentence}</p> }
      </div>
      if not @page.story.is_empty() {
        <ChangeList changes={@page.story} names_subjects={false}/>
      }
    </section>
    <section>
      <h2>"Review"</h2>
      <ReviewPanel
        pair={@report.pair}
        stretch={@stretch}
        today={@report.today}
        may_review={@me.allowed.has(:review)}
      />
    </section>
  </div>
}

view Figures(unit: Unit, stretch: Stretch) {
  <dl class="stats">
    <div><dt>"The calculator used"</dt><dd>{facts.show(unit, stretch.installed)}</dd></div>
    <div><dt>"The official value"</dt><dd>{facts.show(unit, stretch.official)}</dd></div>
    if stretch.is_wrong and stretch.installed is some(used) and stretch.official is some(official) {
      <div>
        <dt>
          if used > official { "Too high by" } else { "Too low by" }
        </dt>
        <dd>{gap(unit, max(used, official) - min(used, official))}</dd>
      </div>
    }
    <div><dt>"Days"</dt><dd>{facts.length(stretch).with_commas()}</dd></div>
  </dl>
}

// From 16% to 17% is one point, and to call it 1% would be a different claim.
fn gap(unit: Unit, size: Amount) -> Text {
  if unit is not :percent { return unit.show(size) }
  if size == 1 { "1 point" } else { "{Unit.number.show(size)} points" }
}

fn explain(report: Report, stretch: Stretch, story: [ListedChange]) -> List<Text> {
  sentences = [
    official_side(report, stretch),
    late_notice(report, stretch),
    installed_side(report, stretch),
    hold(stretch, story),
    ending(report, stretch),
  ]

  sentences.filter_map(sentence => sentence)
}

fn official_side(report: Report, stretch: Stretch) -> Text? {
  official =
    facts.official_on(report, stretch.first) else return "There's no official value for these days."
  value = report.rate.unit.show(official.value)
  "The official value of {value} took effect on {days.show(official.from)}{aside(official.source)}."
}

fn late_notice(report: Report, stretch: Stretch) -> Text? {
  announced = try facts.official_on(report, stretch.first)?.announced
  if announced <= stretch.first { return none }

  notice = "It wasn't announced until {days.show(announced)}"
  if announced > stretch.last { return "{notice}, when this stretch was already over." }
  early = time.days_between(stretch.first, announced)
  "{notice}, so {early} of these {facts.length(stretch)} days had passed by then."
}

fn installed_side(report: Report, stretch: Stretch) -> Text? {
  installation = try report.installed.last_where(it => it.from <= stretch.first)
  doing = match installation.in_use {
    :using(amount) => "began using {report.rate.unit.show(amount)}"
    :stopped => "stopped using this rate"
  }

  "{isolated(report.calculator.name)} {doing} on {days.show(installation.from)}{aside(installation.release)}."
}

fn hold(stretch: Stretch, story: [ListedChange]) -> Text? {
  :held(number) = stretch.standing else return none

  // An edit of a value is about a rate, and a case's correction isn't.
  if story.any(change => change.number == number and change.rate is none) {
    return "A case was corrected to this day and its check lapsed, so the day is held until an analyst reviews it."
  }

  "An edit changed a value of these days before anyone had reviewed them, so they're held until an analyst does."
}

fn ending(report: Report, stretch: Stretch) -> Text? {
  if not stretch.is_wrong {
    return "These days are no longer wrong, but they were once listed as wrong. Any work that was done or redone then may need another look."
  }

  if stretch.last == report.today { "It's still wrong today." } else { none }
}

fn aside(text: Str) -> Text {
  if text.is_blank() { "" } else { " ({isolated(text)})" }
}
