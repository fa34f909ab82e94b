// An analyst's word on what a wrong rate did to a case.
import calls { Seen }
import server/backend { Tx }
import ./access
import ./cases { AffectedCase }
import ./journal
import ./office
import ./state
import ./state { Check, Outcome, State }

export mutation check(edit db: State, edit tx: Tx, seen: Seen<AffectedCase>, outcome: Outcome) {
  access.permit(tx.role, :check_cases)
  AffectedCase { pair, folio, day, .. } = seen.value
  (comparison, today) = (access.comparison(db, pair), office.today(tx.now))
  (key, case) = db.find_case(pair.calculator, day, folio)
    else fail calls.invalid("That case has been withdrawn since you saw it.")

  current = AffectedCase(db, pair.rate, key, case, comparison, today)
  if not current.may_be_checked {
    fail calls.invalid("A case can only be checked while its day is over and waiting for review.")
  }

  seen.check_unchanged(current)
  db.checks.put(state.check_key(pair.rate, key, case), Check { outcome, number: db.next_change() })
  journal.record(
    edit db,
    tx,
    :checked(folio, day, outcome),
    rate: pair.rate,
    calculator: pair.calculator,
  )
}
