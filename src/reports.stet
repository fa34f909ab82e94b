// How each calculator has followed each of its rates. Most screens are drawn from these reports.
import text_search
import time { Date }
import server/backend { Now, User }
import ../share/amounts { Amount }
import ../share/days
import ./access
import ./comparison { Comparison, Finding, first_day, Standing }
import ./installed { Installation }
import ./labels
import ./labels { CalculatorLabel, RateLabel }
import ./office
import ./official { OfficialValue }
import ./state { CalculatorId, Pair, RateId, State }
import ./timeline { Day, Run }

// Days in a row that have the same two values, and the same standing.
pub data Stretch {
  first: Date,
  last: Date,
  official: Amount?,
  installed: Amount?,
  // It's false if a correction has made these days right since their review or hold.
  is_wrong: Bool,
  standing: Standing,
}

pub fn Stretch.new(run: Run<Finding>) -> Stretch {
  claim result.first.day_number() == run.first and result.last.day_number() == run.last

  Stretch {
    first: days.date_of(run.first),
    last: days.date_of(run.last),
    official: run.value.official,
    installed: run.value.installed,
    is_wrong: run.value.is_wrong(),
    standing: run.value.standing,
  }
}

pub spec fn Stretch.has(self, day: Day) -> Bool { @first.day_number() <= day <= @last.day_number() }

// Each of its days is one to list, and has just the values and the standing that it shows.
pub spec fn Stretch.is_true_of(self, comparison: Comparison) -> Bool {
  shown = Finding { official: @official, installed: @installed, standing: @standing }
  first_day <= @first.day_number() <= @last.day_number()
    and every day in @first.day_number()..=@last.day_number() {
      comparison.on(day) == shown
        and comparison.is_listed_on(day)
        and @is_wrong == comparison.differs_on(day)
    }
}

// Each list has the oldest first.
pub data Report {
  key pair: Pair,
  rate: RateLabel,
  calculator: CalculatorLabel,
  official: List<OfficialValue>,
  installed: List<Installation>,
  stretches: List<Stretch>,
  unofficial_days: Int,  // These had an installed value, and no official one.
  today: Date,
}

// It names its pair, and lists each day up to today that's wrong, held or was reviewed, just once.
pub spec fn Report.is_true_of(self, db: State, today: Date) -> Bool {
  comparison = db.comparison(@pair)
  @today == today
    and @rate.names(db, @pair.rate)
    and @calculator.names(db, @pair.calculator)
    and (every stretch in @stretches { stretch.is_true_of(comparison) and stretch.last <= today })
    and (every day in first_day..=today.day_number() {
      if comparison.is_listed_on(day) {
        any stretch in @stretches { stretch.has(day) }
      }
    })
    and every i in 0..@stretches.size {
      every j in 0..i { @stretches[j].last < @stretches[i].first }
    }
}

pub fn Report.new(db: State, pair: Pair, today: Date) -> Report {
  claim result.pair == pair and result.is_true_of(db, today)

  // A stretch goes on until today, or until something changes.
  spec saved = db.comparison(pair)
  claim every stretch in result.stretches {
    stretch.last == today
      or saved.on(stretch.last.day_number() + 1) != saved.on(stretch.last.day_number())
  }

  claim result.unofficial_days == saved.count_unofficial_days(today.day_number())

  // The histories that are drawn beside the stretches are the ones that were compared.
  spec official = saved.official.list()
  claim result.official.size == official.size and every i, shown in result.official {
    shown.from == official[i].from and shown.value == official[i].value
  }

  spec installed = saved.installed.list()
  claim result.installed.size == installed.size and every i, shown in result.installed {
    shown.from == installed[i].from
      and shown.in_use == if installed[i].value is some(amount) { :using(amount) } else { :stopped }
  }

  comparison = db.comparison(pair)
  Report {
    pair,
    rate: labels.rate(db, pair.rate),
    calculator: labels.calculator(db, pair.calculator),
    official: comparison.official.list().map(entry => OfficialValue(entry)),
    installed: comparison.installed.list().map(entry => Installation(entry)),
    stretches: comparison.stretches(today.day_number()).map(run => Stretch(run)),
    unofficial_days: comparison.count_unofficial_days(today.day_number()),
    today,
  }
}

export query one(_user: User, now: Now, db: State, pair: Pair) -> Report {
  claim succeeds == db.knows(pair)
  claim if succeeds {
    result.pair == pair and result.is_true_of(db, office.today(now))
  }

  _ = access.comparison(db, pair)
  Report(db, pair, office.today(now))
}

// Gives every report, or just those about a rate or a calculator.
export query list(
  _user: User,
  now: Now,
  db: State,
  rate: RateId?,
  calculator: CalculatorId?,
) -> List<Report> {
  claim succeeds and are_true(result, db, office.today(now), Filter { rate, calculator })

  all(db, office.today(now), Filter { rate, calculator })
}

pub data Filter { rate: RateId? = none, calculator: CalculatorId? = none }

fn Filter.admits(self, pair: Pair) -> Bool {
  (@rate is none or @rate == pair.rate) and (@calculator is none or @calculator == pair.calculator)
}

// Each report is true and was asked for, no pair has two, and none that's due is missing.
pub spec fn are_true(reports: [Report], db: State, today: Date, filter: Filter) -> Bool {
  (every report in reports { filter.admits(report.pair) and report.is_true_of(db, today) })
    and (every i in 0..reports.size {
      every j in 0..i { reports[j].pair != reports[i].pair }
    })
    and every pair: Pair {
      if db.is_sound() and is_due(db, pair, today, filter) {
        any report in reports { report.pair == pair }
      }
    }
}

// The filter lets the pair through, and it has a day to list.
pub spec fn is_due(db: State, pair: Pair, today: Date, filter: Filter) -> Bool {
  filter.admits(pair)
    and any day in first_day..=today.day_number() { db.comparison(pair).is_listed_on(day) }
}

// They're in the order of their names.
pub fn all(db: State, today: Date, filter: Filter) -> List<Report> {
  claim are_true(result, db, today, filter)

  var reports = List<Report>()
  keys = db.installed.all().keys()
  for done, ids in keys {
    invariant every report in reports {
      filter.admits(report.pair) and report.is_true_of(db, today)
    }

    invariant every report in reports {
      any i in 0..done { report.pair == Pair.of(keys[i]) }
    }

    invariant every i in 0..reports.size {
      every j in 0..i { reports[j].pair != reports[i].pair }
    }

    invariant every i in 0..done {
      if is_due(db, Pair.of(keys[i]), today, filter) {
        any report in reports { report.pair == Pair.of(keys[i]) }
      }
    }

    pair = Pair.of(ids)
    if not filter.admits(pair) { continue }

    // If its only installation has been withdrawn, there may be nothing left to report.
    report = Report(db, pair, today)
    if not report.installed.is_empty() or not report.stretches.is_empty() { reports.push(report) }
  }

  prove every pair: Pair {
    if db.is_sound() and is_due(db, pair, today, filter) { keys.has(pair.ids()) }
  }

  prove are_true(reports, db, today, filter)
  reports.sorted_by(it => (text_search.fold(it.rate.name), text_search.fold(it.calculator.name)))
}
