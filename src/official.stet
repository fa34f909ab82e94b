// A rate's official values, which analysts enter and correct.
import calls { Edit, Seen }
import time { Date }
import server/backend { Tx }
import ../share/amounts { Amount }
import ../share/days
import ../share/days { EntryDate }
import ./access
import ./history { Entry, Revision, Source }
import ./journal
import ./office
import ./state { Note, RateId, State }

pub data OfficialValue {
  from: EntryDate,
  value: Amount,
  announced: EntryDate? = none,
  source: Source = "",
}

pub fn OfficialValue.new(entry: Entry) -> OfficialValue {
  value = entry.value else panic("an official entry always has a value")
  OfficialValue { from: entry.from, value, announced: entry.announced, source: entry.source }
}

fn OfficialValue.entry(self) -> Entry {
  Entry { from: @from, value: @value, announced: @announced, source: @source }
}

export mutation enter(edit db: State, edit tx: Tx, rate: RateId, value: OfficialValue) {
  access.permit(tx.role, :edit_official)
  save(edit db, tx, rate, :add(value.entry()))
}

export mutation correct(
  edit db: State,
  edit tx: Tx,
  rate: RateId,
  was_from: Date,
  change: Edit<OfficialValue>,
  reason: Note,
) -> OfficialValue {
  access.permit(tx.role, :edit_official)
  was = access.entry(access.official(db, rate), was_from)
  value = change.over(OfficialValue(was))
  if value.entry() != was {
    save(edit db, tx, rate, :correct(was, value.entry()), reason: reason)
  }

  value
}

export mutation withdraw(
  edit db: State,
  edit tx: Tx,
  rate: RateId,
  seen: Seen<OfficialValue>,
  reason: Note,
) {
  access.permit(tx.role, :edit_official)
  was = access.entry(access.official(db, rate), seen.value.from)
  seen.check_unchanged(OfficialValue(was))
  save(edit db, tx, rate, :withdraw(was), reason: reason)
}

fn save(edit db: State, tx: Tx, rate: RateId, revision: Revision, reason: Str = "") {
  before = access.official(db, rate)
  if before.clash_with(revision) is some(day) {
    fail calls.invalid(
      "A value already takes effect on {days.show(day)}. Correct that one instead.",
      field: "from",
    )
  }

  if revision.added()?.announced is some(day) and day > office.today(tx.now) {
    fail calls.invalid(
      "It can't have been announced on a day that hasn't come.",
      field: "announced",
    )
  }

  db.official.put(rate, before.revised(revision, db.next_change()))
  journal.record(edit db, tx, :official(revision), rate: rate, note: reason)
}
