// A rate's official values, which analysts enter and correct.
import calls { Edit, Seen }
import time { Date }
import server/backend { Tx }
import ../share/amounts { Amount, Unit }
import ../share/days
import ../share/days { EntryDate }
import ./access
import ./history { Entry, History, Revision, Source }
import ./journal
import ./office
import ./revisions
import ./roles { Role }
import ./state
import ./state { CalculatorId, Note, Pair, RateId, State }
import ./timeline { Day }

pub data OfficialValue {
  from: EntryDate,
  value: Amount,
  announced: EntryDate? = none,
  source: Source = "",
}

pub fn OfficialValue.new(entry: Entry) -> OfficialValue {
  claim result.entry() == entry

  value = entry.value else panic("an official entry always has a value")
  OfficialValue { from: entry.from, value, announced: entry.announced, source: entry.source }
}

fn OfficialValue.entry(self) -> Entry {
  claim result.from == @from and result.value == @value
  claim result.announced == @announced and result.source == @source

  Entry { from: @from, value: @value, announced: @announced, source: @source }
}

// Only a new entry has to say which unit it was typed in, since that's fixed once there's a value.
export mutation enter(
  edit db: State,
  edit tx: Tx,
  rate: RateId,
  unit: Seen<Unit>,
  value: OfficialValue,
  reason: Note?,
) {
  spec revision = Revision.add(value.entry())
  claim succeeds
    == (may_save(old db, old tx, rate, revision)
      and (old db).measures_in(rate, unit.value)
      and (reason is not none or not holds_days(old db, old tx, rate, revision)))
  claim if succeeds { has_saved(db, old db, rate, revision, reason else "") }

  access.permit(tx.role, :edit_official)
  unit.check_unchanged(access.rate(db, rate).unit)
  revise(edit db, tx, rate, :add(value.entry()), reason)
}

export mutation correct(
  edit db: State,
  edit tx: Tx,
  rate: RateId,
  was_from: Date,
  change: Edit<OfficialValue>,
  reason: Note,
) -> OfficialValue {
  spec saved = (old db).official_of(rate).entry_from(was_from)
  claim if succeeds {
    saved is some(was) and change.over(OfficialValue(was)) == result
  }

  claim if saved is some(was) and change.over(OfficialValue(was)) returns typed {
    succeeds
        == (typed.entry() != was and may_save(old db, old tx, rate, :correct(was, typed.entry())))
      and if succeeds {
        has_saved(db, old db, rate, :correct(was, typed.entry()), reason)
      }
  }

  access.permit(tx.role, :edit_official)
  was = revisions.entry_to_revise(access.official(db, rate), was_from)
  value = change.over(OfficialValue(was))
  revise(edit db, tx, rate, revisions.correction(was, value.entry()), reason)
  value
}

export mutation withdraw(
  edit db: State,
  edit tx: Tx,
  rate: RateId,
  seen: Seen<OfficialValue>,
  reason: Note,
) {
  claim succeeds == may_save(old db, old tx, rate, :withdraw(seen.value.entry()))
  claim if succeeds {
    has_saved(db, old db, rate, :withdraw(seen.value.entry()), reason)
  }

  access.permit(tx.role, :edit_official)
  was = revisions.entry_to_revise(access.official(db, rate), seen.value.from)
  seen.check_unchanged(OfficialValue(was))
  revise(edit db, tx, rate, :withdraw(was), reason)
}

// All that it takes for an edit that has a reason to be accepted.
spec fn may_save(db: State, tx: Tx, rate: RateId, revision: Revision) -> Bool {
  tx.role == Role.analyst.rank()
    and db.rates.has(rate)
    and db.official_of(rate).fits(revision)
    and if revision.added()?.announced is some(day) { day <= office.today(tx.now) }
}

spec fn holds_days(db: State, tx: Tx, rate: RateId, revision: Revision) -> Bool {
  revised = db.official_of(rate).revised(revision, db.next_change())
  any pair: Pair, day: Day {
    pair.rate == rate
      and db.installed.row(pair.ids()) is not none
      and db.would_hold(pair, revised, db.comparison(pair).installed, office.today(tx.now), day)
  }
}

spec fn has_saved(db: State, before: State, rate: RateId, revision: Revision, reason: Str) -> Bool {
  db.official.row(rate) == before.official_of(rate).revised(revision, before.next_change())
    and journal.has_recorded(db, before, :official(rate), :official(revision), reason)
}

// The refusals are kept out of `save`, so that its proofs stay small. One that comes after it still
// saves nothing, since a mutation that fails is undone.
fn revise(edit db: State, tx: Tx, rate: RateId, revision: Revision, reason: Note?) {
  proved require tx.role == Role.analyst.rank()

  (before, today) = (access.official(db, rate), office.today(tx.now))
  if before.clash_with(revision) is some(day) {
    fail calls.invalid(
      "A value already takes effect on {days.show(day)}. Correct that one instead.",
      field: "from",
    )
  }

  if revision.added()?.announced is some(day) and day > today {
    fail calls.invalid(
      "It can't have been announced on a day that hasn't come.",
      field: "announced",
    )
  }

  holds_any = save(edit db, tx, rate, revision, reason else "")
  if holds_any { revisions.require_reason_to_hold(reason) }
}

// Returns whether the edit holds any day, in any calculator.
fn save(edit db: State, tx: Tx, rate: RateId, revision: Revision, reason: Str) -> Bool {
  proved require tx.role == Role.analyst.rank()
  claim has_saved(db, old db, rate, revision, reason)
  claim result == holds_days(old db, tx, rate, revision)
  claim state.stays_sound(old db, db)
  claim state.keeps_promises_on_days(old db, db, tx)
  claim state.checks_stay_sound(old db, db)
  claim state.keeps_promises_on_checks(old db, db)

  // The rule `an_edit_holds_its_days` asks this.
  claim every pair in db.uses_of(rate) {
    state.has_its_holds(pair, old db, db, office.today(tx.now))
  }

  revised = db.official_of(rate).revised(revision, db.next_change())
  holds_any = db.mark_days(:official_edit(rate, revised, office.today(tx.now)))
  db.official.put(rate, revised)
  journal.record(edit db, tx, :official(revision), rate: rate, note: reason)

  prove every ids: (RateId, CalculatorId), day: Day {
    if db.marks.row(ids) is some(marks) {
      marks.on(day) == (old db).mark_on(Pair.of(ids), day)
        or (marks.on(day) == :held((old db).next_change()) and ids.0 == rate)
    }
  }

  prove every pair: Pair, day: Day {
    (was, now) = ((old db).comparison(pair), db.comparison(pair))
    now.marks.on(day) == was.marks.on(day)
      or (was.marks.on(day) is :unreviewed
        and now.marks.on(day) == :held((old db).next_change())
        and pair.rate == rate
        and now.official.value_on(day) != was.official.value_on(day))
  }

  prove state.spares_reviewed_days(old db, db)
  holds_any
}
