// A rate's official values, which analysts enter and correct.
import calls { Edit, Seen }
import time { Date }
import server/backend { Tx }
import ../share/amounts { Amount, Unit }
import ../share/days
import ../share/days { EntryDate }
import ./access
import ./history { Entry, History, Revision, Source }
import ./journal
import ./office
import ./revisions
import ./roles { Role }
import ./state
import ./state { CalculatorId, Note, Pair, RateId, State }
import ./timeline { Day }

pub data OfficialValue {
  from: EntryDate,
  value: Amount,
  announced: EntryDate? = none,
  source: Source = "",
}

pub fn OfficialValue.new(entry: Entry) -> OfficialValue {
  claim result.entry() == entry

  value = entry.value else panic("an official entry always has a value")
  OfficialValue { from: entry.from, value, announced: entry.announced, source: entry.source }
}

fn OfficialValue.entry(self) -> Entry {
  claim result.from == @from and result.value == @value
  claim result.announced == @announced and result.source == @source

  Entry { from: @from, value: @value, announced: @announced, source: @source }
}

// Only a new entry has to say which unit it was typed in, since that's fixed once there's a value.
export mutation enter(
  edit db: State,
  edit tx: Tx,
  rate: RateId,
  unit: Seen<Unit>,
  value: OfficialValue,
  reason: Note?,
) {
  spec revision = Revision.add(value.entry())
  claim succeeds
    == (may_save(old db, old tx, rate, revision)
      and (old db).measures_in(rate, unit.value)
      and (reason is not none or not holds_days(old db, old tx, rate, revision)))
  claim if succeeds { has_saved(db, old db, rate, revision, reason else "") }

  access.permit(tx.role, :edit_official)
  unit.check_unchanged(access.rate(db, rate).unit)
  save(edit db, tx, rate, :add(value.entry()), reason)
}

export mutation correct(
  edit db: State,
  edit tx: Tx,
  rate: RateId,
  was_from: Date,
  change: Edit<OfficialValue>,
  reason: Note,
) -> OfficialValue {
  spec saved = (old db).official_of(rate).entry_from(was_from)
  claim if succeeds {
    saved is some(was) and change.over(OfficialValue(was)) == result
  }

  claim if saved is some(was) and change.over(OfficialValue(was)) returns typed {
    succeeds
        == (typed.entry() != was and may_save(old db, old tx, rate, :correct(was, typed.entry())))
      and if succeeds {
        has_saved(db, old db, rate, :correct(was, typed.entry()), reason)
      }
  }

  access.permit(tx.role, :edit_official)
  was = revisions.entry_to_revise(access.official(db, rate), was_from)
  value = change.over(OfficialValue(was))
  save(edit db, tx, rate, revisions.correction(was, value.entry()), reason)
  value
}

export mutation withdraw(
  edit db: State,
  edit tx: Tx,
  rate: RateId,
  seen: Seen<OfficialValue>,
  reason: Note,
) {
  claim succeeds == may_save(old db, old tx, rate, :withdraw(seen.value.entry()))
  claim if succeeds {
    has_saved(db, old db, rate, :withdraw(seen.value.entry()), reason)
  }

  access.permit(tx.role, :edit_official)
  was = revisions.entry_to_revise(access.official(db, rate), seen.value.from)
  seen.check_unchanged(OfficialValue(was))
  save(edit db, tx, rate, :withdraw(was), reason)
}

// All that it takes for an edit that has a reason to be accepted.
spec fn may_save(db: State, tx: Tx, rate: RateId, revision: Revision) -> Bool {
  tx.role == Role.analyst.rank()
    and db.rates.has(rate)
    and db.official_of(rate).fits(revision)
    and if revision.added()?.announced is some(day) { day <= office.today(tx.now) }
}

spec fn holds_days(db: State, tx: Tx, rate: RateId, revision: Revision) -> Bool {
  revised = db.official_of(rate).revised(revision, db.next_change())
  would_hold_any(db, rate, revised, office.today(tx.now))
}

spec fn has_saved(db: State, before: State, rate: RateId, revision: Revision, reason: Str) -> Bool {
  db.official.row(rate) == before.official_of(rate).revised(revision, before.next_change())
    and journal.has_recorded(db, before, :official(rate), :official(revision), reason)
}

fn save(edit db: State, tx: Tx, rate: RateId, revision: Revision, reason: Note?) {
  // `State.rules` asks these of each edit, and they're quicker to prove just once.
  spec was_sound = succeeds and (old db).is_sound()
  claim if was_sound { db.is_sound() }
  claim if was_sound { state.corrections_reopen_reviewed_days(old db, db) }
  claim if was_sound { state.nothing_else_changes_a_standing(old db, db) }
  claim if was_sound {
    state.only_a_review_closes_a_day(old db, db, true, office.today(tx.now).day_number())
  }

  spec had_sound_checks = was_sound and (old db).has_sound_checks()
  claim if had_sound_checks { db.has_sound_checks() }
  claim if had_sound_checks { state.changes_lapse_checks(old db, db) }
  claim if had_sound_checks { state.lapses_keep_days_waiting(old db, db) }
  claim if had_sound_checks { state.checks_stay_in_sight(old db, db) }
  claim if succeeds {
    every pair in db.uses_of(rate) { state.has_its_holds(pair, old db, db, office.today(tx.now)) }
  }

  (before, today) = (access.official(db, rate), office.today(tx.now))
  if before.clash_with(revision) is some(day) {
    fail calls.invalid(
      "A value already takes effect on {days.show(day)}. Correct that one instead.",
      field: "from",
    )
  }

  if revision.added()?.announced is some(day) and day > today {
    fail calls.invalid(
      "It can't have been announced on a day that hasn't come.",
      field: "announced",
    )
  }

  revised = before.revised(revision, db.next_change())
  if db.mark_days(:official_edit(rate, revised, today)) { revisions.require_reason_to_hold(reason) }
  db.official.put(rate, revised)
  journal.record(edit db, tx, :official(revision), rate: rate, note: reason else "")

  prove every ids: (RateId, CalculatorId), day: Day {
    if db.marks.row(ids) is some(marks) { marks.on(day) == db.mark_on(Pair.of(ids), day) }
  }

  prove every pair: Pair, day: Day {
    (was, now) = ((old db).comparison(pair), db.comparison(pair))
    now.marks.on(day) == was.marks.on(day)
      or (was.marks.on(day) is :unreviewed
        and now.marks.on(day) == :held((old db).next_change())
        and pair.rate == rate
        and now.official.value_on(day) != was.official.value_on(day))
  }
}

spec fn would_hold_any(db: State, rate: RateId, revised: History, today: Date) -> Bool {
  any pair in db.uses_of(rate) { holds_in(db, pair, revised, today) }
}

spec fn holds_in(db: State, pair: Pair, revised: History, today: Date) -> Bool {
  any day: Day {
    db.would_hold(pair, revised, db.comparison(pair).installed, today, day)
  }
}
