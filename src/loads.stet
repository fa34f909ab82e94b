// A calculator's cases come in loads, each from one file.
import time { Date }
import server/backend { Tx }
import ../share/days
import ./access
import ./case_file
import ./case_file { NewCase }
import ./journal
import ./office
import ./state { CalculatorId, Case, Load, State }

// Returns how many cases were new.
export mutation add(edit db: State, edit tx: Tx, calculator: CalculatorId, file: Text) -> Int {
  access.permit(tx.role, :load_cases)
  found = new_cases(db, calculator, file, office.today(tx.now))
  dates = found.map(case => case.day)
  (some(first), some(last)) = (dates.min(), dates.max()) else return 0

  change = db.next_change()
  for case in found {
    key = (calculator, case.day.day_number(), case.folio_key)
    db.cases.insert(key, Case { folio: case.folio, load: change })
  }

  reopen_loaded_days(edit db, calculator)
  load = Load { count: found.size, first, last }
  journal.record(edit db, tx, :loaded(load), calculator: calculator)
  found.size
}

pub fn new_cases(db: State, calculator: CalculatorId, file: Str, today: Date) -> List<NewCase> {
  _ = access.calculator(db, calculator)
  case_file.new_cases(file, today, folio_key => {
    (key, _) = try db.cases.find(it => it.folio, (Text(folio_key), calculator))
    days.date_of(key.1)
  })
}

// A review vouches for all of its days' cases, and nobody has checked the new ones.
fn reopen_loaded_days(edit db: State, calculator: CalculatorId) {
  change = db.next_change()
  loaded_days = db.days_loaded_by(change)
  for pair in db.uses_in(calculator) {
    before = db.comparison(pair)
    marks = before.reopened_on(loaded_days, change)
    if not marks.agrees_with(before.marks) { db.marks.put(pair.ids(), marks) }
  }
}
