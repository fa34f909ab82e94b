// A calculator's cases come in loads, each from one file.
import calls
import time { Date }
import server/backend { Tx, User }
import ../share/days
import ./access
import ./account
import ./case_file
import ./case_file { NewCase }
import ./history { ChangeNumber }
import ./journal
import ./office
import ./state
import ./state { CalculatorId, Case, CaseKey, Load, Note, Pair, RateId, State }
import ./timeline { Day }

// Returns how many cases were new.
export mutation add(edit db: State, edit tx: Tx, calculator: CalculatorId, file: Text) -> Int {
  access.permit(tx.role, :load_cases)
  found = new_cases(db, calculator, file, office.today(tx.now))
  dates = found.map(case => case.day)
  (some(first), some(last)) = (dates.min(), dates.max()) else return 0

  save(edit db, tx, calculator, found, Load { count: found.size, first, last })
  found.size
}

fn save(edit db: State, tx: Tx, calculator: CalculatorId, found: [NewCase], load: Load) {
  claim state.stays_sound(old db, db)
  claim state.keeps_promises_on_days(old db, db, tx)
  claim state.checks_stay_sound(old db, db)
  claim state.keeps_promises_on_checks(old db, db)

  // The rule `a_load_reopens_its_days` asks this.
  claim every pair in db.uses_in(calculator) { state.has_its_reopenings(pair, old db, db) }

  insert_cases(edit db, calculator, found)

  // A review vouches for all of its days' cases, and nobody has checked the new ones.
  _ = db.mark_days(:load(calculator, db.days_loaded_by(calculator, db.next_change())))
  journal.record(edit db, tx, :loaded(load), calculator: calculator)

  prove every ids: (RateId, CalculatorId), day: Day {
    if db.marks.row(ids) is some(marks) {
      marks.on(day) == (old db).mark_on(Pair.of(ids), day)
        or (marks.on(day) == :reopened((old db).next_change()) and ids.1 == calculator)
    }
  }

  prove state.spares_reviewed_days(old db, db)
  prove every rate: RateId, key: CaseKey {
    if db.comparison(Pair { rate, calculator: key.0 }).on(key.1).standing is :reviewed(_) {
      identical(db.cases.row(key), (old db).cases.row(key)) or not (old db).is_sound()
    }
  }
}

pub fn new_cases(db: State, calculator: CalculatorId, file: Str, today: Date) -> List<NewCase> {
  claim if succeeds {
    every case in result { case.may_be_saved(today) }
  }

  _ = access.calculator(db, calculator)
  case_file.new_cases(file, today, folio_key => {
    (key, _) = try db.cases.find(it => it.folio, (Text(folio_key), calculator))
    days.date_of(key.1)
  })
}

fn insert_cases(edit db: State, calculator: CalculatorId, found: [NewCase]) {
  claim identical(db, State { ..old db, cases: db.cases })
  claim db.cases.count_in(:all) == (old db).cases.count_in(:all) + found.size
  claim every case in found {
    db.cases.row(case.key_in(calculator)) == Case { folio: case.folio, load: db.next_change() }
  }

  claim every key: CaseKey {
    identical(db.cases.row(key), (old db).cases.row(key))
      or ((old db).cases.row(key) is none and any case in found { case.key_in(calculator) == key })
  }

  load = db.next_change()
  for done, case in found {
    invariant identical(db, State { ..old db, cases: db.cases })
    invariant db.cases.count_in(:all) == (old db).cases.count_in(:all) + done
    invariant every i in 0..done {
      db.cases.row(found[i].key_in(calculator)) == Case { folio: found[i].folio, load }
    }

    invariant every key: CaseKey {
      identical(db.cases.row(key), (old db).cases.row(key))
        or ((old db).cases.row(key) is none
          and any i in 0..done { found[i].key_in(calculator) == key })
    }

    db.cases.insert(case.key_in(calculator), Case { folio: case.folio, load })
  }
}

// The cases that the load added go, with their checks. No day's standing changes.
export mutation withdraw(edit db: State, edit tx: Tx, number: ChangeNumber, reason: Note) {
  access.permit(tx.role, :withdraw_loads)
  entry = db.journal.get(number)
  (some(:loaded(load)), some(calculator)) =
    (entry?.event, entry?.calculator) else fail calls.not_found("There's no such load.")
  if is_withdrawn(db, calculator, number) {
    fail calls.invalid("This load has already been withdrawn.")
  }

  db.remove_load(calculator, number)
  journal.record(edit db, tx, :load_withdrawn(number, load), calculator: calculator, note: reason)
}

// Each load added a case, and only its withdrawal removes any.
fn is_withdrawn(db: State, calculator: CalculatorId, number: ChangeNumber) -> Bool {
  db.cases.count_by(it => it.load, (calculator, number)) == 0
}

pub data ListedLoad {
  key number: ChangeNumber,
  at: Moment,
  author: Text,
  load: Load,
  is_withdrawn: Bool,
}

// Oldest first.
export query list(_user: User, db: State, calculator: CalculatorId) -> List<ListedLoad> {
  db.journal.all_with_key(it => it.loads, calculator).map(row => {
    (number, entry) = (row.key(), row.value())
    :loaded(load) = entry.event else panic("that index has only loads")
    author = account.name_of(db, entry.author_id)
    ListedLoad {
      number,
      at: entry.at,
      author,
      load,
      is_withdrawn: is_withdrawn(db, calculator, number),
    }
  })
}
