// Looking up a folio, to check it or correct its day, and downloading every affected case.
import icons { Icon }
import ../../share/days
import ../../share/direction { isolated }
import ../../src/account
import ../../src/cases { AffectingRate, FoundCase }
import ./check_forms { CheckButton, CheckDialog, CheckMark }
import ./correction_form { CorrectDayDialog }
import ./facts
import ./layout { Shell }

view CasesScreen(edit folio: Text = "") at "/cases" in Shell {
  live me = await Server.account.me()
  live found = await Server.cases.search(@folio)
  var correcting: FoundCase? = none

  // If it's withdrawn, its dialog stays open, and the server says so.
  fn latest(case: FoundCase) -> FoundCase {
    @found.first_where(it => (it.calculator.id, it.folio) == (case.calculator.id, case.folio))
      else case
  }

  <title>"Cases"</title>
  <header>
    <hgroup><h1>"Cases"</h1><p>"Each stretch's page lists the cases of its days."</p></hgroup>
    <a class="button" href="/cases.csv" rel="external">
      <Icon name={icons.download}/>"Download affected cases"
    </a>
  </header>
  <label class="folio-search">"Folio" <input type="search" value={edit @folio} autofocus/></label>
  if @found.is_empty() {
    <p class="empty">
      if @folio.is_blank() {
        "Type a whole folio to see which rates affect it."
      } else {
        "No calculator has that folio."
      }
    </p>
  }
  for case in @found key case.calculator.id {
    <section class="found-case">
      <header>
        <hgroup>
          <h2><a href="/calculators/{case.calculator.id}">{isolated(case.calculator.name)}</a></h2>
          <p>"Folio {isolated(case.folio)}, on {days.show(case.day)}"</p>
        </hgroup>
        if @me.allowed.has(:correct_cases) {
          <button
            aria-label="Correct the day in {case.calculator.name}"
            on.click={@correcting = case}
          >
            <Icon name={icons.pencil}/>"Correct the day"
          </button>
        }
      </header>
      if case.rates.is_empty() { <p class="alert success">"No rate affects it."</p> }
      <ul class="list">
        for affecting in case.rates key "{affecting.rate.id} {case.folio}" {
          <RateRow found={case} affecting={affecting} may_check={@me.allowed.has(:check_cases)}/>
        }
      </ul>
    </section>
  }
  if @correcting is some(case) {
    <CorrectDayDialog case={latest(case)} on.close={@correcting = none}/>
  }
}

view RateRow(found: FoundCase, affecting: AffectingRate, may_check: Bool) {
  var is_checking = false
  AffectingRate { rate, case } = affecting

  <li>
    <div>
      <a href={facts.stretch_link(case.pair, case.day)}>{isolated(rate.name)}</a>
      <small>
        "Used: {facts.show(rate.unit, case.installed)}. Official: {facts.show(rate.unit, case.official)}."
      </small>
    </div>
    <CheckMark check={case.check}/>
    if may_check {
      <CheckButton
        case={case}
        name="{rate.name} in {found.calculator.name}"
        on.open={@is_checking = true}
      />
    }
    if @is_checking {
      <CheckDialog rate={rate} case={case} on.close={@is_checking = false}/>
    }
  </li>
}
