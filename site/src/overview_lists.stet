// The overview's lists of things to do.
import locale
import time { Date }
import ../../share/days
import ../../share/direction { isolated }
import ../../src/rates { ListedRate }
import ../../src/reports { Report }
import ./badges { StatusBadge, VerdictMark }
import ./facts
import ./stretch_table

pub view WrongToday(uses: List<Report>) {
  wrong = uses.filter(it => facts.verdict_today(it) is :wrong).sorted_by(wrong_since)
  unofficial = uses.filter(it => facts.verdict_today(it) is :unofficial)

  <section class="wrong-today">
    <h2>"Needs attention today"</h2>
    if wrong.is_empty() and unofficial.is_empty() {
      <p class="alert success">"Every calculator is using the official values."</p>
    }
    <ul class="list">
      for report in wrong + unofficial { <Trouble report={report}/> }
    </ul>
  </section>
}

// One unbroken run of wrong days may be several stretches, as when a part has been reviewed.
fn wrong_since(report: Report) -> Date {
  var since = report.today
  for stretch in reverse report.stretches {
    if not stretch.is_wrong or time.days_between(stretch.last, since) > 1 { break }
    since = stretch.first
  }

  since
}

view Trouble(report: Report) {
  used = facts.show(report.rate.unit, facts.installed_on(report, report.today))

  <li>
    <div>
      <PairLink report={report}/>
      <small>
        if facts.official_on(report, report.today) is some(official) {
          "Uses {used} instead of {report.rate.unit.show(official.value)}. "
          "Wrong since {days.show(wrong_since(report))}."
        } else {
          "Uses {used}, which can't be checked yet."
        }
      </small>
    </div>
    <VerdictMark verdict={facts.verdict_today(report)}/>
  </li>
}

const queue_length = 6

pub view ReviewQueue(uses: List<Report>) {
  open = stretch_table.rows(uses)
    .filter(row => row.status is not :reviewed)
    .sorted_by(row => row.stretch.first)

  <section class="review-queue">
    <h2>"Waiting for review"</h2>
    if open.is_empty() {
      <p class="alert success">"Every wrong day has been reviewed."</p>
    }
    <ul class="list">
      for row in open[..min(open.size, queue_length)] key stretch_table.row_id(row) {
        <li>
          <div>
            <a href={facts.stretch_link(row.pair, row.stretch.first)}>
              {days.show_span(row.stretch.first, row.stretch.last)}
            </a>
            <small>"{row.rate} in {row.calculator}, {days.show_count(row.length)}"</small>
          </div>
          <span class="badges"><StatusBadge stretch={row.stretch}/></span>
        </li>
      }
    </ul>
    if open.size > queue_length {
      <a href="/stretches?filter=status:to_review,status:reopened">"See all {open.size}"</a>
    }
  </section>
}

pub view UnofficialDays(uses: List<Report>) {
  unofficial = uses.filter(report => report.unofficial_days > 0)

  if unofficial.is_empty() { return }

  <section class="unofficial">
    <h2>"Can't be checked yet"</h2>
    <ul class="list">
      for report in unofficial {
        <li>
          <div>
            <PairLink report={report}/>
            <small>"{days.show_count(report.unofficial_days)} with no official value"</small>
          </div>
        </li>
      }
    </ul>
  </section>
}

view PairLink(report: Report) {
  <a href={facts.pair_link(report.pair)}>{facts.pair_name(report)}</a>
}

pub view ComingUp(uses: List<Report>, every_rate: List<ListedRate>) {
  today = uses.first()?.today else return
  changing =
    every_rate.filter(rate => rate.next is not none).sorted_by(rate => rate.next?.from else today)

  if changing.is_empty() { return }

  <section class="coming-up">
    <h2>"Coming up"</h2>
    <ul class="list">
      for rate in changing {
        next = rate.next else continue
        users = uses
          .filter(it => it.pair.rate == rate.id and facts.installed_on(it, today) is not none)
          .map(it => isolated(it.calculator.name))
        <li>
          <div>
            <a href="/rates/{rate.id}">{isolated(rate.details.name)}</a>
            <small>
              "{rate.details.unit.show(next.value)} from {days.show(next.from)}"
              if not users.is_empty() { ", for {locale.list(users)}" }
            </small>
          </div>
          <span class="badge">"In {days.show_count(time.days_between(today, next.from))}"</span>
        </li>
      }
    </ul>
  </section>
}
