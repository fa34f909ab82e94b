// The cases that a wrong rate touched, as people read them.
import text_search
import time { Date }
import extra/data_table { Query }
import server/backend { Now, User }
import ../share/amounts { Amount }
import ../share/days
import ./access
import ./account
import ./comparison { Comparison }
import ./history { ChangeNumber }
import ./labels
import ./labels { CalculatorLabel, RateLabel }
import ./names
import ./office
import ./reviews
import ./state { CalculatorId, Case, CaseKey, Check, Folio, Outcome, Pair, RateId, State, Tally }

pub data ShownCheck { outcome: Outcome, has_lapsed: Bool, author: Text, at: Moment }

fn ShownCheck.new(db: State, check: Check, has_lapsed: Bool) -> ShownCheck {
  entry = db.journal.get(check.number) else panic("every change is in the journal")
  author = account.name_of(db, entry.author_id)
  ShownCheck { outcome: check.outcome, has_lapsed, author, at: entry.at }
}

// A case as one rate bears on it, with all that an analyst goes by when they check it.
pub data AffectedCase {
  pair: Pair,
  folio: Folio,
  day: Date,
  official: Amount?,
  installed: Amount?,
  check: ShownCheck?,
  may_be_checked: Bool,
}

pub fn AffectedCase.new(
  db: State,
  rate: RateId,
  key: CaseKey,
  case: Case,
  comparison: Comparison,
  today: Date,
) -> AffectedCase {
  (calculator, day, _) = key
  finding = comparison.finding_on(day)
  AffectedCase {
    pair: Pair { rate, calculator },
    folio: case.folio,
    day: days.date_of(day),
    official: finding.official,
    installed: finding.installed,
    check: db.check_of(rate, key, case)
      .map(check => { ShownCheck(db, check, not check.stands(comparison, day)) }),
    may_be_checked: finding.needs_review() and day < today.day_number(),
  }
}

// The latest change that a screen shows, and the day that it was drawn.
pub data Drawn { change: ChangeNumber, on: Date }

// Of the unchecked cases on days that are over, one step covers `remaining` and not `left_out`.
pub data CasePage {
  rows: List<AffectedCase>,
  query: Query,
  tally: Tally,
  remaining: Int,
  left_out: Int,
  drawn: Drawn,
}

// One page of the cases in the stretch that this day is in, by day and then folio.
export query in_stretch(
  _user: User,
  now: Now,
  db: State,
  pair: Pair,
  day: Date,
  query: Query,
) -> CasePage {
  (comparison, today) = (access.comparison(db, pair), office.today(now))
  stretch = reviews.listed_stretch(comparison, day, today)
  (first, last) = (stretch.first.day_number(), stretch.last.day_number())
  counts = db.count_cases(pair, comparison, first, last)

  // A withdrawal may have taken away the page that was asked for.
  last_page = max(counts.tally.cases - 1, 0) / query.limit() * query.limit()
  var rows = List<AffectedCase>(), to_skip = min(query.offset(), last_page)
  for row in db.cases_on(pair.calculator, first, last) {
    if rows.size == query.limit() { break }
    if to_skip > 0 {
      to_skip -= 1
    } else {
      rows.push(AffectedCase(db, pair.rate, row.key(), row.value(), comparison, today))
    }
  }

  past = if stretch.last < today {
    counts
  } else {
    db.count_cases(pair, comparison, first, last - 1)
  }

  CasePage {
    rows,
    query,
    tally: counts.tally,
    remaining: past.remaining(),
    left_out: past.left_out,
    drawn: Drawn { change: db.journal.size(), on: today },
  }
}

// How many affected cases are unchecked. A case counts once for each rate.
export query count_to_check(_user: User, now: Now, db: State) -> Int {
  var count = 0
  for ids in db.installed.all().keys() {
    if db.cases.count_under(ids.1) == 0 { continue }

    comparison = db.comparison(Pair.of(ids))
    for stretch in comparison.stretches(office.today(now).day_number()) {
      // A reviewed day has no unchecked case.
      if not stretch.value.needs_review() { continue }
      tally = db.count_cases(Pair.of(ids), comparison, stretch.first, stretch.last).tally
      count += tally.cases - tally.checked
    }
  }

  count
}

pub data FoundCase {
  calculator: CalculatorLabel,
  folio: Folio,
  day: Date,
  placed_by: ChangeNumber,
  rates: List<AffectingRate>,
}

pub data AffectingRate { rate: RateLabel, case: AffectedCase }

// The case that each calculator has with this folio. Calculators and rates go by their names.
export query search(_user: User, now: Now, db: State, folio: Text) -> List<FoundCase> {
  found = db.cases
    .all_by(it => it.folio)
    .under(names.reading_key(folio))
    .map(row => { FoundCase(db, row.key(), row.value(), office.today(now)) })

  found.sorted_by(it => text_search.fold(it.calculator.name))
}

fn FoundCase.new(db: State, key: CaseKey, case: Case, today: Date) -> FoundCase {
  (calculator, day, _) = key
  var rates = List<AffectingRate>()
  for pair in db.uses_in(calculator) {
    comparison = db.comparison(pair)
    if not comparison.finding_on(day).is_listed() { continue }

    affected = AffectedCase(db, pair.rate, key, case, comparison, today)
    rates.push(AffectingRate { rate: labels.rate(db, pair.rate), case: affected })
  }

  rates.sort_by(it => text_search.fold(it.rate.name))
  FoundCase {
    calculator: labels.calculator(db, calculator),
    folio: case.folio,
    day: days.date_of(day),
    placed_by: case.placed_by(),
    rates,
  }
}
