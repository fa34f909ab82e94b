// An analyst's remedy for a case that was loaded with the wrong day.
import calls { Seen }
import time { Date }
import server/backend { Tx }
import ../share/days
import ../share/days { EntryDate }
import ./access
import ./history { ChangeNumber }
import ./journal
import ./office
import ./state
import ./state { CalculatorId, Case, CaseKey, Folio, Note, Pair, State }

// Where a screen shows a case. `placed_by` tells if it has left that day and come back.
pub data Placement { calculator: CalculatorId, folio: Folio, day: Date, placed_by: ChangeNumber }

export mutation correct_day(
  edit db: State,
  edit tx: Tx,
  seen: Seen<Placement>,
  day: EntryDate,
  reason: Note,
) {
  access.permit(tx.role, :check_cases)
  (key, case) = case_to_move(db, seen.value, day, office.today(tx.now))
  Placement { calculator, folio, day: was, .. } = seen.value

  move(edit db, key, case, day.day_number())
  journal.record(edit db, tx, :day_corrected(folio, was, day), calculator: calculator, note: reason)
}

// Returns the case if it's still where it was shown, and may go to this day.
pub fn case_to_move(db: State, shown: Placement, day: Date, today: Date) -> (CaseKey, Case) {
  (key, case) = db.find_case(shown.calculator, shown.day, shown.folio) else fail out_of_date()
  if (case.folio, case.placed_by()) != (shown.folio, shown.placed_by) { fail out_of_date() }
  if day == shown.day {
    fail calls.invalid("The case already has this day.", field: "day")
  }

  if day > today {
    fail calls.invalid("{days.show(day)} hasn't come.", field: "day")
  }

  (key, case)
}

fn out_of_date() -> calls.CallError {
  calls.invalid("That case has been corrected or withdrawn since you saw it.")
}

fn move(edit db: State, key: CaseKey, case: Case, day: time.DayNumber) {
  before = copy db
  db.cases.remove(key)
  db.cases.insert((key.0, day, key.2), Case { ..case, corrected: before.next_change() })

  // A one-step check that's left with no cases would still hold its day when it lapsed.
  ends_batch = case.corrected is none and db.has_empty_batch(case.load, key.1)
  for pair in before.uses_in(key.0) {
    db.checks.remove(state.check_key(pair.rate, key, case))
    if ends_batch { db.checks.remove(state.batch_key(pair.rate, key, case)) }
    if before.check_to_carry(pair, key, case, day) is some(check) {
      db.checks.put(state.check_key(pair.rate, (key.0, day, key.2), case), check)
    }

    _ = db.set_marks(pair, before.marks_on_arrival(pair, key, case, day))
  }
}
