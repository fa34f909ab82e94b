// What an edit would do to the wrong days, so that its author can see that before they save.
import time { Date }
import server/backend { Now, User }
import ../share/amounts { Amount }
import ../share/days { EntryDate }
import ./access
import ./comparison
import ./comparison { Comparison }
import ./corrections
import ./corrections { Placement }
import ./history { Entry, History, Revision }
import ./loads
import ./office
import ./state { CalculatorId, Pair, RateId, State }
import ./timeline
import ./timeline { Day }

// An entry to take out, one to put in, or both.
pub data Proposal { removes: Date? = none, adds: NewValue? = none }
pub data NewValue { from: EntryDate, value: Amount? }

// Each is a count of days up to today. A day counts once for each calculator. `become_right` leaves
// out the days that are held, since the edit doesn't clear those.
pub data Effect { become_wrong: Int = 0, become_right: Int = 0, reopened: Int = 0, held: Int = 0 }

// These give none if the edit couldn't be saved as it stands.
export query official(
  _user: User,
  now: Now,
  db: State,
  rate: RateId,
  proposal: Proposal,
) -> Effect? {
  revised = try applied(access.official(db, rate), proposal, db)
  var total = Effect {}
  for pair in db.uses_of(rate) {
    (before, today) = (db.comparison(pair), office.today(now))
    marks = db.marks_with_holds(pair, revised, before.installed, today)
    total.add(before, Comparison { ..before, official: copy revised, marks }, today)
  }

  total
}

export query installed(
  _user: User,
  now: Now,
  db: State,
  pair: Pair,
  proposal: Proposal,
) -> Effect? {
  (before, today) = (access.comparison(db, pair), office.today(now))
  if proposal.adds?.from is some(day) and day > today { return none }

  revised = try applied(before.installed, proposal, db)
  marks = db.marks_with_holds(pair, before.official, revised, today)
  var total = Effect {}
  total.add(before, Comparison { ..before, installed: revised, marks }, today)
  total
}

// A day that would reopen counts once for each rate. `refusal` says why the file can't be loaded.
pub data LoadEffect { new_cases: Int = 0, reopened: Int = 0, refusal: Text? = none }

export query load(
  _user: User,
  now: Now,
  db: State,
  calculator: CalculatorId,
  file: Text,
) -> LoadEffect {
  found = loads.new_cases(db, calculator, file, office.today(now)) catch e {
    return LoadEffect { refusal: e.message }
  }

  loaded_days = timeline.on_days(found.map(case => Day(case.day.day_number())))
  var total = Effect {}
  for pair in db.uses_in(calculator) {
    before = db.comparison(pair)
    marks = before.reopened_on(loaded_days, db.next_change())
    total.add(before, Comparison { ..before, marks }, office.today(now))
  }

  LoadEffect { new_cases: found.size, reopened: total.reopened }
}

// How many of the case's checks would be removed, how many would go with it but lapse, and in how
// many rates its new day would reopen or be held. The query gives none if the correction would be
// refused.
pub data CorrectionEffect { removed: Int = 0, lapsed: Int = 0, reopened: Int = 0, held: Int = 0 }

export query correction(
  _user: User,
  now: Now,
  db: State,
  shown: Placement,
  day: EntryDate?,
) -> CorrectionEffect? {
  date = try day
  (key, case) = corrections.case_to_move(db, shown, date, office.today(now)) catch _ { return none }
  new_day = date.day_number()
  var effect = CorrectionEffect {}
  for pair in db.uses_in(shown.calculator) {
    before = db.comparison(pair)
    if db.check_to_carry(pair, key, case, new_day) is some(check) {
      if not check.stands(before, new_day) { effect.lapsed += 1 }
    } else if db.check_of(pair.rate, key, case) is not none {
      effect.removed += 1
    }

    mark = db.mark_on_arrival(pair, key, case, new_day)
    if mark == :reopened(db.next_change()) { effect.reopened += 1 }
    if mark == :held(db.next_change()) { effect.held += 1 }
  }

  effect
}

fn applied(history: History, proposal: Proposal, db: State) -> History? {
  added = proposal.adds.map(it => Entry { from: it.from, value: it.value })
  revision: Revision = match (proposal.removes, added) {
    (none, some(entry)) => :add(entry)
    (some(from), some(entry)) => :correct(try history.entry_from(from), entry)
    (some(from), none) => :withdraw(try history.entry_from(from))
    (none, none) => return none
  }

  if history.clash_with(revision) is not none {
    none
  } else {
    history.revised(revision, db.next_change())
  }
}

fn Effect.add(edit self, before: Comparison, after: Comparison, today: Date) {
  both = timeline.combine(before.findings(), after.findings(), (was, now) => (was, now))
  for run in both.runs(comparison.first_day, today.day_number()) {
    ((was, now), length) = (run.value, run.last - run.first + 1)
    if now.is_wrong() and not was.is_wrong() { @become_wrong += length }
    is_held = now.standing is :held(_)
    if was.is_wrong() and not now.is_wrong() and not is_held { @become_right += length }
    if was.standing is :unreviewed and is_held { @held += length }
    if was.standing is :reviewed(_) and now.standing is :reopened(_) { @reopened += length }
  }
}
