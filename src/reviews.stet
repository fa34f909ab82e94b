// An analyst's word that the work of some wrong days has been checked.
import calls { Seen }
import time { Date }
import server/backend { Now, Tx, User }
import ../share/days
import ./access
import ./comparison { Comparison, Finding, first_day }
import ./journal
import ./journal { ListedChange }
import ./office
import ./reports { Report, Stretch }
import ./roles { Role }
import ./state
import ./state { Change, Note, Pair, State }

// `story` has the reviews of these days, and the change that held or last reopened them, newest
// first.
pub data StretchPage { report: Report, stretch: Stretch, story: List<ListedChange> }

// Gives the stretch that this day is in.
export query stretch(_user: User, now: Now, db: State, pair: Pair, day: Date) -> StretchPage {
  spec comparison = db.comparison(pair)
  claim succeeds
    == (db.knows(pair)
      and first_day <= day.day_number()
      and day <= office.today(now)
      and comparison.is_listed_on(day.day_number()))
  claim if succeeds {
    result.stretch.has(day.day_number())
      and result.stretch.is_true_of(comparison)
      and result.report.pair == pair
      and result.report.is_true_of(db, office.today(now))
  }

  // The story has the entry that gave these days their standing.
  claim if succeeds
      and db.is_sound()
      and result.stretch.standing is :reviewed(number) | :reopened(number) | :held(number) {
    any change in result.story { change.number == number and change.tells_of(db) }
  }

  today = office.today(now)
  found = listed_stretch(access.comparison(db, pair), day, today)

  prove if db.is_sound() { db.accounts_for(pair, day.day_number(), found.standing) } by {
    state.each_standing_is_accounted_for(db, pair, day.day_number())
  }

  prove if db.is_sound()
      and found.standing is :reviewed(number) | :reopened(number) | :held(number) {
    db.journal.row(number) is some(entry)
      and (entry.bears_on(pair)
        or (found.standing is :reopened(_) | :held(_) and entry.event.places_cases()))
      and (found.standing is :reopened(_) | :held(_) or is_review_of(entry, found))
  }

  var story = journal.about(db, pair, (number, change) => {
    found.standing == :reopened(number)
      or found.standing == :held(number)
      or is_review_of(change, found)
  })

  // A load or a case's correction isn't about any one rate, so it isn't among those.
  if found.standing is :reopened(number) | :held(number)
      and db.journal.get(number) is some(entry)
      and entry.event.places_cases() {
    story.insert(0, journal.listed(db, number, entry))
  }

  StretchPage { report: Report(db, pair, today), stretch: found, story }
}

pub fn listed_stretch(comparison: Comparison, day: Date, today: Date) -> Stretch {
  stretch_at(comparison, day, today) else fail calls.not_found(
    "The calculator wasn't wrong on {days.show(day)}, as the register stands now."
  )
}

fn is_review_of(change: Change, found: Stretch) -> Bool {
  match change.event {
    :reviewed(first, last) | :taken_back(first, last) => first <= found.last and found.first <= last
    else => false
  }
}

// Marks the days from `first` through `last`, which may be only a part of the stretch.
export mutation mark(
  edit db: State,
  edit tx: Tx,
  pair: Pair,
  seen: Seen<Stretch>,
  first: Date,
  last: Date,
  note: Note,
) {
  spec shown = seen.value
  claim succeeds
    == (may_decide(old db, old tx, pair, shown)
      and shown.standing is not :reviewed(_)
      and shown.first <= first <= last <= shown.last
      and last < office.today(tx.now)
      and every day in first.day_number()..=last.day_number() {
        (old db).is_all_checked(pair, day)
      })

  // Those days are then reviewed, with the values that were on the analyst's screen.
  claim if succeeds and (old db).is_sound() {
    every day in first.day_number()..=last.day_number() {
      db.comparison(pair).on(day) == Finding {
        official: shown.official,
        installed: shown.installed,
        standing: :reviewed((old db).next_change()),
      }
    }
  }

  claim if succeeds {
    journal.has_recorded(db, old db, :marks(pair), :reviewed(first, last), note)
  }

  // The store asks this of every change, and it's steadier to prove here.
  claim if succeeds { state.checks_stay_sound(old db, db) }

  access.permit(tx.role, :review)
  (comparison, today) = (access.comparison(db, pair), office.today(tx.now))
  current = check_seen(comparison, seen, today)
  if current.standing is :reviewed(_) {
    fail calls.invalid("These days have already been reviewed.")
  }

  check_days(current, first, last, today)
  unchecked = db.count_unchecked_cases(pair, first.day_number(), last.day_number())
  if unchecked > 0 {
    fail calls.invalid(
      "These days can't be reviewed, since {unchecked.with_noun("case is", "cases are")} unchecked."
    )
  }

  // So the pair has an installation, as `State.is_sound` asks of one with marks.
  prove comparison.is_open_on(first.day_number())
  marks = comparison.marked(first.day_number(), last.day_number(), :reviewed(db.next_change()))
  db.marks.put(pair.ids(), marks)
  journal.record(
    edit db,
    tx,
    :reviewed(first, last),
    rate: pair.rate,
    calculator: pair.calculator,
    note: note,
  )
}

// For a review that was a mistake. Its days count as reopened.
export mutation take_back(
  edit db: State,
  edit tx: Tx,
  pair: Pair,
  seen: Seen<Stretch>,
  reason: Note,
) {
  spec shown = seen.value
  claim succeeds == (may_decide(old db, old tx, pair, shown) and shown.standing is :reviewed(_))
  claim if succeeds {
    every day in shown.first.day_number()..=shown.last.day_number() {
      db.comparison(pair).on(day).standing is :reopened(_)
    }
  }

  claim if succeeds {
    journal.has_recorded(db, old db, :marks(pair), :taken_back(shown.first, shown.last), reason)
  }

  access.permit(tx.role, :review)
  comparison = access.comparison(db, pair)
  Stretch { first, last, standing, .. } = check_seen(comparison, seen, office.today(tx.now))
  if standing is not :reviewed(_) { fail calls.invalid("These days aren't marked as reviewed.") }

  // So the pair already has marks, and with them an installation.
  prove comparison.on(first.day_number()).standing == standing

  marks = comparison.marked(first.day_number(), last.day_number(), :reopened(db.next_change()))
  db.marks.put(pair.ids(), marks)
  journal.record(
    edit db,
    tx,
    :taken_back(first, last),
    rate: pair.rate,
    calculator: pair.calculator,
    note: reason,
  )
}

// An analyst is asking, and the stretch is still just as they saw it.
spec fn may_decide(db: State, tx: Tx, pair: Pair, shown: Stretch) -> Bool {
  tx.role == Role.analyst.rank()
    and db.knows(pair)
    and stretch_at(db.comparison(pair), shown.first, office.today(tx.now)) == shown
}

fn stretch_at(comparison: Comparison, day: Date, today: Date) -> Stretch? {
  claim (result is not none)
    == (first_day <= day.day_number()
      and day <= today
      and comparison.is_listed_on(day.day_number()))
  claim if result is some(found) {
    found.first <= day <= found.last and found.is_true_of(comparison)
  }

  runs = comparison.stretches(today.day_number())
  Stretch(try runs.first_where(run => run.first <= day.day_number() <= run.last))
}

// Returns the stretch if it's still just as the analyst saw it, so that nobody signs for other
// days or other values.
pub fn check_seen(comparison: Comparison, seen: Seen<Stretch>, today: Date) -> Stretch {
  claim if succeeds { result == seen.value and result.is_true_of(comparison) }

  current = stretch_at(comparison, seen.value.first, today) else fail calls.invalid(
    "A correction has changed these days since you saw them. Look at them again."
  )
  seen.check_unchanged(current)
  current
}

fn check_days(within: Stretch, first: Date, last: Date, today: Date) {
  claim succeeds == (within.first <= first <= last <= within.last and last < today)

  outside = "This stretch only covers {days.show_span(within.first, within.last)}."
  if not (within.first <= first <= within.last) { fail calls.invalid(outside, field: "first") }
  if last < first {
    fail calls.invalid("The last day can't be before the first.", field: "last")
  }

  if last > within.last { fail calls.invalid(outside, field: "last") }
  if last >= today {
    fail calls.invalid("Today can't be reviewed until it's over.", field: "last")
  }
}
