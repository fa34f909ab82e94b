// An analyst's word on what a wrong rate did to a case.
import calls { Seen }
import server/backend { Tx }
import ../share/days
import ./access
import ./cases { AffectedCase, Drawn }
import ./journal
import ./office
import ./reports { Stretch }
import ./reviews
import ./state
import ./state { Check, CheckKey, Outcome, Pair, State }

export mutation check(edit db: State, edit tx: Tx, seen: Seen<AffectedCase>, outcome: Outcome) {
  access.permit(tx.role, :check_cases)
  AffectedCase { pair, folio, day, .. } = seen.value
  (comparison, today) = (access.comparison(db, pair), office.today(tx.now))
  (key, case) = db.find_case(pair.calculator, day, folio)
    else fail calls.invalid("That case has been withdrawn since you saw it.")

  current = AffectedCase(db, pair.rate, key, case, comparison, today)
  if not current.may_be_checked {
    fail calls.invalid("A case can only be checked while its day is over and waiting for review.")
  }

  seen.check_unchanged(current)
  db.checks.put(state.check_key(pair.rate, key, case), Check { outcome, number: db.next_change() })
  journal.record(
    edit db,
    tx,
    :checked(folio, day, outcome),
    rate: pair.rate,
    calculator: pair.calculator,
  )
}

// Checks a stretch's remaining past cases as No change, and returns how many there were. It covers
// only those that were remaining on the analyst's screen too.
export mutation check_rest(
  edit db: State,
  edit tx: Tx,
  pair: Pair,
  seen: Seen<Stretch>,
  drawn: Drawn,
) -> Int {
  access.permit(tx.role, :check_cases)
  (comparison, today) = (access.comparison(db, pair), office.today(tx.now))
  stretch = reviews.check_seen(comparison, seen, today)
  if stretch.standing is :reviewed(_) {
    fail calls.invalid("These days have already been reviewed.")
  }

  first = stretch.first.day_number()
  last = min(stretch.last.day_number(), min(today, drawn.on).day_number() - 1)
  var keys = Set<CheckKey>(), count = 0
  for row in db.cases_on(pair.calculator, first, last) {
    (key, case) = (row.key(), row.value())
    was_on_screen = max(case.load, comparison.last_change_on(key.1)) <= drawn.change
    if not was_on_screen or db.is_checked(pair.rate, key, case, comparison) { continue }

    // A lapsed check of the case's own would hide its batch's, so that's replaced.
    own_key = state.check_key(pair.rate, key, case)
    keys.add(if db.checks.has(own_key) { own_key } else { state.batch_key(pair.rate, key, case) })
    count += 1
  }

  if count == 0 {
    fail calls.invalid("None of the past cases that you saw is left to check.")
  }

  check = Check { outcome: :no_change, number: db.next_change() }
  for key in keys { db.checks.put(key, check) }
  event = state.Event.checked_rest(count, stretch.first, days.date_of(last))
  journal.record(edit db, tx, event, rate: pair.rate, calculator: pair.calculator)
  count
}
