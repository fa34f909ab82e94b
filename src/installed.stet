// What each calculator really used, which developers record and correct.
import calls { Edit, Seen }
import time { Date }
import server/backend { Tx }
import ../share/amounts { Amount, Unit }
import ../share/days
import ../share/days { EntryDate }
import ./access
import ./history { Entry, Revision, Source }
import ./journal
import ./office
import ./revisions
import ./roles { Role }
import ./state
import ./state { Note, Pair, State }
import ./timeline { Day }

// This isn't an optional, so that a field which is left blank can't mean "stopped".
pub type InUse = using(Amount) | stopped

pub data Installation { from: EntryDate, in_use: InUse, release: Source = "" }

pub fn Installation.new(entry: Entry) -> Installation {
  claim result.entry() == Entry { ..entry, announced: none }

  in_use: InUse = if entry.value is some(amount) { :using(amount) } else { :stopped }
  Installation { from: entry.from, in_use, release: entry.source }
}

fn Installation.entry(self) -> Entry {
  claim result.from == @from and result.source == @release
  claim if @in_use is :using(amount) { result.value == amount } else { result.value is none }

  value: Amount? = if @in_use is :using(amount) { amount } else { none }
  Entry { from: @from, value, source: @release }
}

export mutation record(
  edit db: State,
  edit tx: Tx,
  pair: Pair,
  unit: Seen<Unit>,
  installation: Installation,
  reason: Note?,
) {
  spec revision = Revision.add(installation.entry())
  claim succeeds
    == (may_save(old db, old tx, pair, revision)
      and (old db).measures_in(pair.rate, unit.value)
      and (reason is not none or not holds_days(old db, old tx, pair, revision)))
  claim if succeeds { has_saved(db, old db, pair, revision, reason else "") }

  access.permit(tx.role, :edit_installed)
  unit.check_unchanged(access.rate(db, pair.rate).unit)
  revise(edit db, tx, pair, :add(installation.entry()), reason)
}

export mutation correct(
  edit db: State,
  edit tx: Tx,
  pair: Pair,
  was_from: Date,
  change: Edit<Installation>,
  reason: Note,
) -> Installation {
  spec saved = (old db).comparison(pair).installed.entry_from(was_from)
  claim if succeeds {
    saved is some(was) and change.over(Installation(was)) == result
  }

  claim if saved is some(was) and change.over(Installation(was)) returns typed {
    succeeds
        == (typed.entry() != was and may_save(old db, old tx, pair, :correct(was, typed.entry())))
      and if succeeds {
        has_saved(db, old db, pair, :correct(was, typed.entry()), reason)
      }
  }

  access.permit(tx.role, :edit_installed)
  was = revisions.entry_to_revise(access.comparison(db, pair).installed, was_from)
  installation = change.over(Installation(was))
  revise(edit db, tx, pair, revisions.correction(was, installation.entry()), reason)
  installation
}

export mutation withdraw(
  edit db: State,
  edit tx: Tx,
  pair: Pair,
  seen: Seen<Installation>,
  reason: Note,
) {
  spec saved = (old db).comparison(pair).installed.entry_from(seen.value.from)
  claim succeeds
    == (saved is some(was)
      and Installation(was) == seen.value
      and may_save(old db, old tx, pair, :withdraw(was)))
  claim if succeeds and saved is some(was) { has_saved(db, old db, pair, :withdraw(was), reason) }

  access.permit(tx.role, :edit_installed)
  was = revisions.entry_to_revise(access.comparison(db, pair).installed, seen.value.from)
  seen.check_unchanged(Installation(was))
  revise(edit db, tx, pair, :withdraw(was), reason)
}

// All that it takes for an edit that has a reason to be accepted.
spec fn may_save(db: State, tx: Tx, pair: Pair, revision: Revision) -> Bool {
  tx.role == Role.developer.rank()
    and db.knows(pair)
    and db.comparison(pair).installed.fits(revision)
    and if revision.added() is some(entry) { entry.from <= office.today(tx.now) }
}

spec fn holds_days(db: State, tx: Tx, pair: Pair, revision: Revision) -> Bool {
  was = db.comparison(pair)
  revised = was.installed.revised(revision, db.next_change())
  any day: Day {
    db.would_hold(pair, was.official, revised, office.today(tx.now), day)
  }
}

spec fn has_saved(db: State, before: State, pair: Pair, revision: Revision, reason: Str) -> Bool {
  db.installed.row(pair.ids())
      == before.comparison(pair).installed.revised(revision, before.next_change())
    and journal.has_recorded(db, before, :installed(pair), :installed(revision), reason)
}

// The refusals are kept out of `save`, so that its proofs stay small. One that comes after it still
// saves nothing, since a mutation that fails is undone.
fn revise(edit db: State, tx: Tx, pair: Pair, revision: Revision, reason: Note?) {
  (before, today) = (access.comparison(db, pair), office.today(tx.now))
  if before.installed.clash_with(revision) is some(day) {
    fail calls.invalid(
      "There's already an installation on {days.show(day)}. Correct that one instead.",
      field: "from",
    )
  }

  if revision.added()?.from is some(day) and day > today {
    fail calls.invalid(
      "That day hasn't come. Record it once it has really happened.",
      field: "from",
    )
  }

  holds_any = save(edit db, tx, pair, revision, reason else "")
  if holds_any { revisions.require_reason_to_hold(reason) }
}

// Returns whether the edit holds any day.
fn save(edit db: State, tx: Tx, pair: Pair, revision: Revision, reason: Str) -> Bool {
  claim has_saved(db, old db, pair, revision, reason)
  claim result == holds_days(old db, tx, pair, revision)
  claim state.stays_sound(old db, db)
  claim state.keeps_promises_on_days(old db, db, tx)
  claim state.checks_stay_sound(old db, db)
  claim state.keeps_promises_on_checks(old db, db)

  before = db.comparison(pair)
  revised = before.installed.revised(revision, db.next_change())
  marks = db.marks_with_holds(pair, before.official, revised, office.today(tx.now))

  // A hold replaces no review, so a reviewed day that this changes is still reopened.
  prove every day: Day {
    if before.marks.on(day) is not :unreviewed { marks.on(day) == before.marks.on(day) }
  }

  holds_any = db.set_marks(pair, marks)
  db.installed.put(pair.ids(), revised)
  journal.record(
    edit db,
    tx,
    :installed(revision),
    rate: pair.rate,
    calculator: pair.calculator,
    note: reason,
  )

  prove state.spares_reviewed_days(old db, db)
  holds_any
}
