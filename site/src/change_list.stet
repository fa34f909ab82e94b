// Entries from the journal.
import avatar { Avatar }
import locale
import ../../share/days
import ../../share/days { office_zone }
import ../../share/direction { isolated }
import ../../src/journal { ListedChange }

pub view ChangeList(changes: List<ListedChange>, names_subjects: Bool = true) {
  <ol class="list journal">
    for change in changes {
      <li>
        <Avatar name={change.author}/>
        <div>
          if names_subjects { <Subject change={change}/> }
          <p class="deed">"{isolated(change.author)} {change.deed}."</p>
          if not change.note.is_empty() { <blockquote>{isolated(change.note)}</blockquote> }
          <small>"#{change.number} · {moment(change.at)}"</small>
        </div>
      </li>
    }
  </ol>
}

pub fn moment(at: Moment) -> Text {
  day = locale.local_date(at, office_zone) else return locale.date_time(at)
  "{days.show(day)}, {locale.moment_time(at, zone: office_zone)}"
}

view Subject(change: ListedChange) {
  <p class="subject">
    if change.rate is none and change.calculator is none { "People" }
    if change.rate is some(rate) { <a href="/rates/{rate.id}">{isolated(rate.name)}</a> }
    if change.calculator is some(calculator) {
      if change.rate is not none { <span class="muted">" in "</span> }
      <a href="/calculators/{calculator.id}">{isolated(calculator.name)}</a>
    }
  </p>
}
