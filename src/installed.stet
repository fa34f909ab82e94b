// What each calculator really used, which developers record and correct.
import calls { Edit, Seen }
import time { Date }
import server/backend { Tx }
import ../share/amounts { Amount }
import ../share/days
import ../share/days { EntryDate }
import ./access
import ./history { Entry, Revision, Source }
import ./journal
import ./office
import ./state { Note, Pair, State }

// This isn't an optional, so that a field which is left blank can't mean "stopped".
pub type InUse = using(Amount) | stopped

pub data Installation { from: EntryDate, in_use: InUse, release: Source = "" }

pub fn Installation.new(entry: Entry) -> Installation {
  in_use: InUse = if entry.value is some(amount) { :using(amount) } else { :stopped }
  Installation { from: entry.from, in_use, release: entry.source }
}

fn Installation.entry(self) -> Entry {
  value: Amount? = if @in_use is :using(amount) { amount } else { none }
  Entry { from: @from, value, source: @release }
}

export mutation record(edit db: State, edit tx: Tx, pair: Pair, installation: Installation) {
  access.permit(tx.role, :edit_installed)
  save(edit db, tx, pair, :add(installation.entry()))
}

export mutation correct(
  edit db: State,
  edit tx: Tx,
  pair: Pair,
  was_from: Date,
  change: Edit<Installation>,
  reason: Note,
) -> Installation {
  access.permit(tx.role, :edit_installed)
  was = access.entry(access.comparison(db, pair).installed, was_from)
  installation = change.over(Installation(was))
  now = installation.entry()
  if now != was { save(edit db, tx, pair, :correct(was, now), reason: reason) }
  installation
}

export mutation withdraw(
  edit db: State,
  edit tx: Tx,
  pair: Pair,
  seen: Seen<Installation>,
  reason: Note,
) {
  access.permit(tx.role, :edit_installed)
  was = access.entry(access.comparison(db, pair).installed, seen.value.from)
  seen.check_unchanged(Installation(was))
  save(edit db, tx, pair, :withdraw(was), reason: reason)
}

fn save(edit db: State, tx: Tx, pair: Pair, revision: Revision, reason: Str = "") {
  before = access.comparison(db, pair).installed
  if before.clash_with(revision) is some(day) {
    fail calls.invalid(
      "There's already an installation on {days.show(day)}. Correct that one instead.",
      field: "from",
    )
  }

  if revision.added()?.from is some(day) and day > office.today(tx.now) {
    fail calls.invalid(
      "That day hasn't come. Record it once it has really happened.",
      field: "from",
    )
  }

  db.installed.put(pair.ids(), before.revised(revision, db.next_change()))
  journal.record(
    edit db,
    tx,
    :installed(revision),
    rate: pair.rate,
    calculator: pair.calculator,
    note: reason,
  )
}
