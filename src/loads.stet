// A calculator's cases come in loads, each from one file.
import calls
import time { Date }
import server/backend { Tx, User }
import ../share/days
import ./access
import ./account
import ./case_file
import ./case_file { NewCase }
import ./history { ChangeNumber }
import ./journal
import ./office
import ./state { CalculatorId, Case, Load, Note, State }

// Returns how many cases were new.
export mutation add(edit db: State, edit tx: Tx, calculator: CalculatorId, file: Text) -> Int {
  access.permit(tx.role, :load_cases)
  found = new_cases(db, calculator, file, office.today(tx.now))
  dates = found.map(case => case.day)
  (some(first), some(last)) = (dates.min(), dates.max()) else return 0

  change = db.next_change()
  for case in found {
    key = (calculator, case.day.day_number(), case.folio_key)
    db.cases.insert(key, Case { folio: case.folio, load: change })
  }

  reopen_loaded_days(edit db, calculator)
  load = Load { count: found.size, first, last }
  journal.record(edit db, tx, :loaded(load), calculator: calculator)
  found.size
}

pub fn new_cases(db: State, calculator: CalculatorId, file: Str, today: Date) -> List<NewCase> {
  _ = access.calculator(db, calculator)
  case_file.new_cases(file, today, folio_key => {
    (key, _) = try db.cases.find(it => it.folio, (Text(folio_key), calculator))
    days.date_of(key.1)
  })
}

// A review vouches for all of its days' cases, and nobody has checked the new ones.
fn reopen_loaded_days(edit db: State, calculator: CalculatorId) {
  change = db.next_change()
  loaded_days = db.days_loaded_by(change)
  for pair in db.uses_in(calculator) {
    before = db.comparison(pair)
    marks = before.reopened_on(loaded_days, change)
    if not marks.agrees_with(before.marks) { db.marks.put(pair.ids(), marks) }
  }
}

// The cases that the load added go, with their checks. No day's standing changes.
export mutation withdraw(edit db: State, edit tx: Tx, number: ChangeNumber, reason: Note) {
  access.permit(tx.role, :check_cases)
  entry = db.journal.get(number)
  (some(:loaded(load)), some(calculator)) =
    (entry?.event, entry?.calculator) else fail calls.not_found("There's no such load.")
  if is_withdrawn(db, number) { fail calls.invalid("This load has already been withdrawn.") }

  for key in db.cases.all_with_key(it => it.load, number).keys() { db.cases.remove(key) }
  for key in db.checks.all_with_key(it => it.load, number).keys() { db.checks.remove(key) }
  journal.record(edit db, tx, :load_withdrawn(number, load), calculator: calculator, note: reason)
}

// Each load added a case, and only its withdrawal removes any.
fn is_withdrawn(db: State, number: ChangeNumber) -> Bool {
  db.cases.count_by(it => it.load, number) == 0
}

pub data ListedLoad {
  key number: ChangeNumber,
  at: Moment,
  author: Text,
  load: Load,
  is_withdrawn: Bool,
}

// Oldest first.
export query list(_user: User, db: State, calculator: CalculatorId) -> List<ListedLoad> {
  db.journal.all_with_key(it => it.loads, calculator).map(row => {
    (number, entry) = (row.key(), row.value())
    :loaded(load) = entry.event else panic("that index has only loads")
    author = account.name_of(db, entry.author_id)
    ListedLoad { number, at: entry.at, author, load, is_withdrawn: is_withdrawn(db, number) }
  })
}
