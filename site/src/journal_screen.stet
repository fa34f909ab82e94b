// Who changed what, newest first.
import avatar { Avatar }
import locale
import router
import ../../share/days { office_zone }
import ../../src/journal { ListedChange }
import ../../src/state { CalculatorId, RateId }
import ./layout { Shell }

view JournalScreen(
  rate: RateId? = none,
  calculator: CalculatorId? = none,
  before: Text? = none,
) at "/journal" in Shell {
  live page = await Server.journal.list(rate, calculator, before)

  <title>"Journal"</title>
  <header>
    <hgroup>
      <h1>"Journal"</h1>
      <p>"Every change to the register, in Mexico City time. Nobody can edit or remove one."</p>
    </hgroup>
    if rate is not none or calculator is not none {
      <a class="button" href="/journal">"Show everything"</a>
    }
  </header>
  if @page.changes.is_empty() { <p class="empty">"Nothing has been recorded yet."</p> }
  <ol class="list journal">
    for change in @page.changes { <ChangeRow change={change}/> }
  </ol>
  if @page.next is some(next) {
    <a href={router.with_current_query("/journal?before={next}")}>"Older changes"</a>
  }
}

view ChangeRow(change: ListedChange) {
  <li>
    <Avatar name={change.author}/>
    <div>
      <p class="subject">
        if change.rate is some(rate) { <a href="/rates/{rate.id}">{rate.name}</a> }
        if change.calculator is some(calculator) {
          if change.rate is not none { <span class="muted">" in "</span> }
          <a href="/calculators/{calculator.id}">{calculator.name}</a>
        }
      </p>
      <p class="deed">"{change.author} {change.deed}."</p>
      if not change.note.is_empty() { <blockquote>{change.note}</blockquote> }
    </div>
    <small>"#{change.number} · {locale.date_time(change.at, zone: office_zone)}"</small>
  </li>
}
