// An analyst's remedy for a case that was loaded with the wrong day.
import calls { Seen }
import time { Date, DayNumber }
import server/backend { Tx }
import ../share/days
import ../share/days { EntryDate }
import ./access
import ./history { ChangeNumber }
import ./journal
import ./office
import ./roles { Role }
import ./state
import ./state { CalculatorId, Case, CaseKey, Event, Folio, Note, Pair, RateId, State }
import ./timeline { Day }

// Where a screen shows a case. `placed_by` tells if it has left that day and come back.
pub data Placement { calculator: CalculatorId, folio: Folio, day: Date, placed_by: ChangeNumber }

export mutation correct_day(
  edit db: State,
  edit tx: Tx,
  seen: Seen<Placement>,
  day: EntryDate,
  reason: Note,
) {
  spec shown = seen.value
  spec found = (old db).find_case(shown.calculator, shown.day, shown.folio)
  claim succeeds
    == (tx.role == Role.analyst.rank()
      and found is some((_, case))
      and (case.folio, case.placed_by()) == (shown.folio, shown.placed_by)
      and day != shown.day
      and day <= office.today(tx.now))
  claim if succeeds {
    journal.has_recorded(
      db,
      old db,
      :cases(shown.calculator),
      :day_corrected(shown.folio, shown.day, day),
      reason,
    )
  }

  claim if succeeds and (old db).has_sound_checks() and found is some((key, case)) {
    has_moved(key, case, day.day_number(), old db, db)
  }

  claim if succeeds and (old db).has_sound_checks() and found is some((key, _)) {
    holds_where_it_lapses((key.0, day.day_number(), key.2), old db, db)
  }

  claim if succeeds and found is some((key, _)) {
    spares_other_cases(key, day.day_number(), old db, db)
      and spares_other_days(key.0, day.day_number(), old db, db)
  }

  access.permit(tx.role, :correct_cases)
  (key, case) = case_to_move(db, seen.value, day, office.today(tx.now))
  event: Event = :day_corrected(seen.value.folio, seen.value.day, day)
  save(edit db, tx, key, case, event, day.day_number(), reason)
}

// Returns the case if it's still where it was shown, and may go to this day.
pub fn case_to_move(db: State, shown: Placement, day: Date, today: Date) -> (CaseKey, Case) {
  (key, case) = db.find_case(shown.calculator, shown.day, shown.folio) else fail out_of_date()
  if (case.folio, case.placed_by()) != (shown.folio, shown.placed_by) { fail out_of_date() }
  if day == shown.day {
    fail calls.invalid("The case already has this day.", field: "day")
  }

  if day > today {
    fail calls.invalid("{days.show(day)} hasn't come.", field: "day")
  }

  (key, case)
}

fn out_of_date() -> calls.CallError {
  calls.invalid("That case has been corrected or withdrawn since you saw it.")
}

fn save(
  edit db: State,
  tx: Tx,
  key: CaseKey,
  case: Case,
  event: Event,
  day: DayNumber,
  reason: Str,
) {
  proved require db.cases.row(key) == case and day != key.1
  proved require event is :day_corrected(_, _, now) and now.day_number() == day
  claim if (old db).has_sound_checks() { has_moved(key, case, day, old db, db) }
  claim if (old db).has_sound_checks() { holds_where_it_lapses((key.0, day, key.2), old db, db) }
  claim spares_other_cases(key, day, old db, db)
  claim spares_other_days(key.0, day, old db, db)
  claim if (old db).is_sound() { is_checked_where_reviewed((key.0, day, key.2), db) }
  claim state.stays_sound(old db, db)
  claim state.keeps_promises_on_days(old db, db, tx)
  claim state.checks_stay_sound(old db, db)
  claim state.keeps_promises_on_checks(old db, db)

  // `is_exact_correction` asks this, for the rule about a correction's entry.
  claim every pair in db.uses_in(key.0) { state.is_settled(pair, key, case, day, old db, db) }

  before = copy db
  _ = db.mark_days(:arrival(key, case, day))
  db.cases.remove(key)
  db.cases.insert((key.0, day, key.2), Case { ..case, corrected: before.next_change() })
  db.move_checks(before, key, case, day)
  journal.record(edit db, tx, event, calculator: key.0, note: reason)

  prove every ids: (RateId, CalculatorId), other: Day {
    if db.marks.row(ids) is some(marks) {
      marks.on(other) == before.mark_on(Pair.of(ids), other)
        or (marks.on(other) is :reopened(number) | :held(number)
          and number == before.next_change()
          and ids.1 == key.0
          and other == day)
    }
  }
}

// ## What a correction does, in words that don't go through `State.check_to_carry`

// The case is on its new day with the same folio and load. In each rate it has the check that it
// had, if that stood and the new day is listed with the same values, and otherwise none.
spec fn has_moved(key: CaseKey, case: Case, day: DayNumber, before: State, after: State) -> Bool {
  new_key: CaseKey = (key.0, day, key.2)
  after.cases.row(key) is none
    and after.cases.row(new_key) is some(moved)
    and (moved.folio, moved.load) == (case.folio, case.load)
    and every rate: RateId {
      comparison = before.comparison(Pair { rate, calculator: key.0 })
      is_carried = before.is_checked(rate, key, case, comparison)
        and comparison.on(day).has_values_of(comparison.on(key.1))
        and comparison.is_listed_on(day)
      after.check_of(rate, new_key, moved)
        == if is_carried { before.check_of(rate, key, case) } else { none }
    }
}

// In each rate where the new day was unreviewed, the correction holds it just if the case's check
// has lapsed.
spec fn holds_where_it_lapses(new_key: CaseKey, before: State, after: State) -> Bool {
  (calculator, day, _) = new_key
  every rate: RateId {
    (was, now) =
      (before.comparison(Pair { rate, calculator }), after.comparison(Pair { rate, calculator }))
    if was.on(day).standing is :unreviewed and after.cases.row(new_key) is some(moved) {
      has_lapsed =
        after.check_of(rate, new_key, moved) is some(check) and not check.stands(now, day)
      now.on(day).standing == if has_lapsed { :held(before.next_change()) } else { :unreviewed }
    }
  }
}

// In each rate where the new day is still reviewed, the case has come with a check that stands.
spec fn is_checked_where_reviewed(new_key: CaseKey, after: State) -> Bool {
  (calculator, day, _) = new_key
  every rate: RateId {
    now = after.comparison(Pair { rate, calculator })
    if now.on(day).standing is :reviewed(_) and after.cases.row(new_key) is some(moved) {
      after.is_checked(rate, new_key, moved, now)
    }
  }
}

// Every other case is as it was, with the same checks, and no other has appeared.
spec fn spares_other_cases(key: CaseKey, day: DayNumber, before: State, after: State) -> Bool {
  every other: CaseKey {
    if other != key and before.cases.row(other) is some(case) {
      after.cases.row(other) == case and every rate: RateId {
        after.check_of(rate, other, case) == before.check_of(rate, other, case)
      }
    } else {
      after.cases.row(other) is none or other == (key.0, day, key.2)
    }
  }
}

// No day's values change. Nor does any day's standing, unless it's the new day and is reopened or
// held.
spec fn spares_other_days(calculator: CalculatorId, day: Day, before: State, after: State) -> Bool {
  every pair: Pair, other: Day {
    (was, now) = (before.comparison(pair).on(other), after.comparison(pair).on(other))
    now.has_values_of(was)
      and (now.standing == was.standing
        or ((pair.calculator, other) == (calculator, day)
          and (was.standing, now.standing) is (:reviewed(_), :reopened(_))
            | (:unreviewed, :held(_))))
  }
}
