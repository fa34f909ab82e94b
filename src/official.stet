// A rate's official values, which analysts enter and correct.
import calls { Edit, Seen }
import time { Date }
import server/backend { Tx }
import ../share/amounts { Amount, Unit }
import ../share/days
import ../share/days { EntryDate }
import ./access
import ./history { Entry, Revision, Source }
import ./journal
import ./office
import ./roles { Role }
import ./state { Note, RateId, State }
import ./timeline { Day }

pub data OfficialValue {
  from: EntryDate,
  value: Amount,
  announced: EntryDate? = none,
  source: Source = "",
}

pub fn OfficialValue.new(entry: Entry) -> OfficialValue {
  claim result.entry() == entry

  value = entry.value else panic("an official entry always has a value")
  OfficialValue { from: entry.from, value, announced: entry.announced, source: entry.source }
}

fn OfficialValue.entry(self) -> Entry {
  claim result.from == @from and result.value == @value
  claim result.announced == @announced and result.source == @source

  Entry { from: @from, value: @value, announced: @announced, source: @source }
}

// Only a new entry has to say which unit it was typed in, since that's fixed once there's a value.
export mutation enter(
  edit db: State,
  edit tx: Tx,
  rate: RateId,
  unit: Seen<Unit>,
  value: OfficialValue,
  reason: Note?,
) {
  spec revision = Revision.add(value.entry())
  claim succeeds
    == (may_save(old db, old tx, rate, revision)
      and (old db).measures_in(rate, unit.value)
      and (reason is not none or not holds_days(old db, old tx, rate, revision)))
  claim if succeeds { has_saved(db, old db, rate, revision, reason else "") }

  access.permit(tx.role, :edit_official)
  unit.check_unchanged(access.rate(db, rate).unit)
  save(edit db, tx, rate, :add(value.entry()), reason)
}

export mutation correct(
  edit db: State,
  edit tx: Tx,
  rate: RateId,
  was_from: Date,
  change: Edit<OfficialValue>,
  reason: Note,
) -> OfficialValue {
  spec saved = (old db).official_of(rate).entry_from(was_from)
  claim if succeeds {
    saved is some(was) and change.over(OfficialValue(was)) == result
  }

  claim if saved is some(was) and change.over(OfficialValue(was)) returns typed {
    succeeds
        == (typed.entry() != was and may_save(old db, old tx, rate, :correct(was, typed.entry())))
      and if succeeds {
        has_saved(db, old db, rate, :correct(was, typed.entry()), reason)
      }
  }

  access.permit(tx.role, :edit_official)
  was = access.entry(access.official(db, rate), was_from)
  value = change.over(OfficialValue(was))
  save(edit db, tx, rate, access.correction(was, value.entry()), reason)
  value
}

export mutation withdraw(
  edit db: State,
  edit tx: Tx,
  rate: RateId,
  seen: Seen<OfficialValue>,
  reason: Note,
) {
  claim succeeds == may_save(old db, old tx, rate, :withdraw(seen.value.entry()))
  claim if succeeds {
    has_saved(db, old db, rate, :withdraw(seen.value.entry()), reason)
  }

  access.permit(tx.role, :edit_official)
  was = access.entry(access.official(db, rate), seen.value.from)
  seen.check_unchanged(OfficialValue(was))
  save(edit db, tx, rate, :withdraw(was), reason)
}

// All that it takes for an edit that has a reason to be accepted.
spec fn may_save(db: State, tx: Tx, rate: RateId, revision: Revision) -> Bool {
  tx.role == Role.analyst.rank()
    and db.rates.has(rate)
    and db.official_of(rate).fits(revision)
    and if revision.added()?.announced is some(day) { day <= office.today(tx.now) }
}

spec fn holds_days(db: State, tx: Tx, rate: RateId, revision: Revision) -> Bool {
  revised = db.official_of(rate).revised(revision, db.next_change())
  any pair in db.uses_of(rate) {
    any day: Day {
      db.would_hold(pair, revised, db.comparison(pair).installed, office.today(tx.now), day)
    }
  }
}

spec fn has_saved(db: State, before: State, rate: RateId, revision: Revision, reason: Str) -> Bool {
  db.official.row(rate) == before.official_of(rate).revised(revision, before.next_change())
    and journal.has_recorded(db, before, :official(rate), :official(revision), reason)
}

fn save(edit db: State, tx: Tx, rate: RateId, revision: Revision, reason: Note?) {
  (before, today) = (access.official(db, rate), office.today(tx.now))
  if before.clash_with(revision) is some(day) {
    fail calls.invalid(
      "A value already takes effect on {days.show(day)}. Correct that one instead.",
      field: "from",
    )
  }

  if revision.added()?.announced is some(day) and day > today {
    fail calls.invalid(
      "It can't have been announced on a day that hasn't come.",
      field: "announced",
    )
  }

  revised = before.revised(revision, db.next_change())
  for pair in db.uses_of(rate) {
    was = db.comparison(pair)
    marks = db.marks_with_holds(pair, revised, was.installed, today)
    if not marks.agrees_with(was.marks) {
      access.hold(reason)
      db.marks.put(pair.ids(), marks)
    }
  }

  db.official.put(rate, revised)
  journal.record(edit db, tx, :official(revision), rate: rate, note: reason else "")
}
