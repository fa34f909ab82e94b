// How each calculator has followed each of its rates. Most screens are drawn from these reports.
import text_search
import time { Date }
import server/backend { Now, User }
import ../share/amounts { Amount }
import ../share/days
import ./access
import ./comparison { Comparison, Finding, first_day, Standing }
import ./installed { Installation }
import ./labels
import ./labels { CalculatorLabel, RateLabel }
import ./office
import ./official { OfficialValue }
import ./state { CalculatorId, Pair, RateId, State }
import ./timeline { Run }

// Days in a row that have the same two values, and the same standing.
pub data Stretch {
  first: Date,
  last: Date,
  official: Amount?,
  installed: Amount?,
  is_wrong: Bool,  // It's false if a correction has made these days right since their review.
  standing: Standing,
}

pub fn Stretch.new(run: Run<Finding>) -> Stretch {
  claim result.first.day_number() == run.first and result.last.day_number() == run.last

  Stretch {
    first: days.date_of(run.first),
    last: days.date_of(run.last),
    official: run.value.official,
    installed: run.value.installed,
    is_wrong: run.value.is_wrong(),
    standing: run.value.standing,
  }
}

// Each of its days is one to list, and has just the values and the standing that it shows.
pub spec fn Stretch.is_true_of(self, comparison: Comparison) -> Bool {
  first_day <= @first.day_number() <= @last.day_number()
    and every day in @first.day_number()..=@last.day_number() {
      comparison.on(day)
          == Finding { official: @official, installed: @installed, standing: @standing }
        and @is_wrong == comparison.differs_on(day)
        and (@is_wrong or @standing is not :unreviewed)
    }
}

// Each list has the oldest first.
pub data Report {
  key pair: Pair,
  rate: RateLabel,
  calculator: CalculatorLabel,
  official: List<OfficialValue>,
  installed: List<Installation>,
  stretches: List<Stretch>,
  today: Date,
}

pub fn Report.new(db: State, pair: Pair, today: Date) -> Report {
  comparison = db.comparison(pair)
  Report {
    pair,
    rate: labels.rate(db, pair.rate),
    calculator: labels.calculator(db, pair.calculator),
    official: comparison.official.list().map(entry => OfficialValue(entry)),
    installed: comparison.installed.list().map(entry => Installation(entry)),
    stretches: comparison.stretches(today.day_number()).map(run => Stretch(run)),
    today,
  }
}

export query one(_user: User, now: Now, db: State, pair: Pair) -> Report {
  _ = access.comparison(db, pair)
  Report(db, pair, office.today(now))
}

// Gives every report, or just those about a rate or a calculator.
export query list(
  _user: User,
  now: Now,
  db: State,
  rate: RateId?,
  calculator: CalculatorId?,
) -> List<Report> {
  all(db, office.today(now), pair => {
    (rate is none or rate == pair.rate) and (calculator is none or calculator == pair.calculator)
  })
}

// They're in the order of their names.
pub fn all(db: State, today: Date, is_wanted: fn(Pair) -> Bool) -> List<Report> {
  var reports = List<Report>()
  for ids in db.installed.all().keys() {
    pair = Pair.of(ids)
    if not is_wanted(pair) { continue }

    // If its only installation has been withdrawn, there may be nothing left to report.
    report = Report(db, pair, today)
    if not report.installed.is_empty() or not report.stretches.is_empty() { reports.push(report) }
  }

  reports.sorted_by(it => (text_search.fold(it.rate.name), text_search.fold(it.calculator.name)))
}
