// Who changed what, newest first.
import router
import ../../src/journal
import ../../src/state { CalculatorId, RateId }
import ./change_list { ChangeList }
import ./layout { Shell }

view JournalScreen(
  rate: RateId? = none,
  calculator: CalculatorId? = none,
  before: Text? = none,
) at "/journal" in Shell {
  live page = await Server.journal.list(rate, calculator, before)

  <title>"Journal"</title>
  <header>
    <hgroup>
      <h1>"Journal"</h1>
      <p>
        "Every change to the register and to people's roles, in Mexico City time. Nobody can edit or remove one."
      </p>
    </hgroup>
    if rate is not none or calculator is not none {
      <a class="button" href="/journal">"Show everything"</a>
    }
  </header>
  if @page.changes.is_empty() { <p class="empty">"Nothing has been recorded yet."</p> }
  <ChangeList changes={@page.changes}/>
  if @page.next is some(next) {
    <a href={router.with_current_query("/journal?before={next}")}>"Older changes"</a>
  }
}
