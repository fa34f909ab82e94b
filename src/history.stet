// What a value has been on each day: either a rate's official value, or what one calculator used.
import time { Date }
import server/store
import ../share/amounts { Amount }
import ../share/days { EntryDate }
import ./timeline
import ./timeline { Day, Timeline }

// Changes are numbered from 1 in the order that they're made, and 0 comes before them all.
pub type ChangeNumber = Int

pub type Source = Text where it.char_count() <= 200, "Keep this to 200 characters."

// A value, and the day that it began. No two entries in a history begin on the same day.
pub data Entry {
  from: EntryDate,
  value: Amount?,                // It's none if a calculator stopped using the rate.
  source: Source = "",           // The decree or the release.
  announced: EntryDate? = none,  // Only an official value has this.
}

// `last_changed` has, for each day, the last change that gave that day a different value. A review
// only counts while it's newer than that. So a correction reopens days without touching the
// reviews, and putting the old value back can't close them again.
pub type History {
  pub readonly entries: Timeline<Entry?> = timeline.always(none),
  pub readonly last_changed: Timeline<ChangeNumber> = timeline.always(0),
}
  // Each entry holds from the day that it names, and there's no value before the first.
  claim @entries.initial is none
  claim every step in @entries.steps {
    step.value is some(entry) and entry.from.day_number() == step.from
  }

pub History is store.Row

pub fn History.blank() -> History {
  claim every day: Day {
    result.value_on(day) is none and result.last_changed.on(day) == 0
  }

  History {}
}

pub fn History.value_on(self, day: Day) -> Amount? { @entries.on(day)?.value }

pub fn History.values(self) -> Timeline<Amount?> {
  claim every day: Day { result.on(day) == @value_on(day) }

  @entries.map(entry => entry?.value)
}

pub fn History.differences(self, other: History) -> Timeline<Bool> {
  claim every day: Day { result.on(day) == (@value_on(day) != other.value_on(day)) }

  timeline.combine(@entries, other.entries, (a, b) => a?.value != b?.value)
}

pub fn History.entry_from(self, from: Date) -> Entry? {
  claim if result is some(entry) {
    entry.from == from and @value_on(from.day_number()) == entry.value
  }

  try @entries.step_on(from.day_number())
}

// Oldest first.
pub fn History.list(self) -> List<Entry> {
  claim result.size == @entries.steps.size
  claim every i, entry in result { @entries.steps[i].value == entry }

  @entries.steps.map(step => step.value else panic("each step has an entry"))
}

// Whether each entry that's dated after this day was already in `earlier`.
pub fn History.adds_nothing_after(self, earlier: History, day: Date) -> Bool {
  claim result == every from: Date {
    if from > day and @entry_from(from) is some(entry) { earlier.entry_from(from) == entry }
  }

  prove every entry in @list() { @entry_from(entry.from) == entry }
  @list().all(entry => entry.from <= day or earlier.entry_from(entry.from) == entry)
}

// One edit to a history. A correction can also move an entry to another day.
pub type Revision = add(Entry) | correct(was: Entry, now: Entry) | withdraw(Entry)

pub fn Revision.added(self) -> Entry? {
  match self {
    :add(entry) | :correct(_, entry) => entry
    :withdraw(_) => none
  }
}

fn Revision.removed(self) -> Entry? {
  match self {
    :withdraw(entry) | :correct(entry, _) => entry
    :add(_) => none
  }
}

// The day on which the revision would overwrite an entry that it isn't about, if there is one.
pub fn History.clash_with(self, revision: Revision) -> Date? {
  from = (try revision.added()).from
  if @entry_from(from) is not none and revision.removed()?.from != from { from } else { none }
}

// Whether the entry that the revision says it replaces is really here, and it replaces no other.
pub fn History.fits(self, revision: Revision) -> Bool {
  match revision {
    :add(entry) => @entry_from(entry.from) is none
    :withdraw(entry) => @entry_from(entry.from) == entry
    :correct(was, now) =>
      @entry_from(was.from) == was and (now.from == was.from or @entry_from(now.from) is none)
  }
}

// This is the only way to change a history.
pub fn History.revised(self, revision: Revision, change: ChangeNumber) -> History {
  // It takes out one entry and puts in another, and leaves the rest.
  claim every from: Date {
    result.entry_from(from) == match revision {
      :add(entry) | :correct(_, entry) if entry.from == from => some(entry)
      :withdraw(entry) | :correct(entry, _) if entry.from == from => none
      else => @entry_from(from)
    }
  }

  // The new entry's value holds until the next entry. Any other day that the old entry covered goes
  // back to the value that comes before it.
  claim every day: Day {
    result.value_on(day)
      == if revision.added() is some(entry) and result.covers(entry, day) {
        entry.value
      } else if revision.removed() is some(entry) and @covers(entry, day) {
        result.value_on(entry.from.day_number() - 1)
      } else {
        @value_on(day)
      }
  }

  claim every day: Day { is_stamped_on(day, self, result, change) }

  var entries = copy @entries
  if revision.removed() is some(entry) { entries = entries.without_step(entry.from.day_number()) }
  spec rest = entries
  if revision.added() is some(entry) { entries = entries.with_step(entry.from.day_number(), entry) }

  // If an entry moves back past no other, it still covers the days that it did.
  prove if revision is :correct(was, now) {
    every day: Day {
      if @covers(was, day) and rest.reaches(now.from.day_number(), was.from.day_number() - 1) {
        rest.reaches(now.from.day_number(), day)
      }
    }
  }

  differs = timeline.combine(@entries, entries, (was, now) => was?.value != now?.value)
  last_changed = timeline.combine(differs, @last_changed, (is_different, earlier) => {
    if is_different { change } else { earlier }
  })

  History { entries, last_changed }
}

// Whether the entry has begun by this day, and no later one has.
spec fn History.covers(self, entry: Entry, day: Day) -> Bool {
  @entries.reaches(entry.from.day_number(), day)
}

// The day bears this change's number if its value has changed, and otherwise keeps the one it had.
pub spec fn is_stamped_on(day: Day, before: History, after: History, change: ChangeNumber) -> Bool {
  is_different = before.value_on(day) != after.value_on(day)
  after.last_changed.on(day) == if is_different { change } else { before.last_changed.on(day) }
}

// The same test for all days, which `State.rules` runs on each history that's saved.
pub fn is_stamped(before: History, after: History, change: ChangeNumber) -> Bool {
  claim result == every day: Day { is_stamped_on(day, before, after, change) }

  timeline.on_every_day(before.stamped_values(), after.stamped_values(), (was, now) => {
    now.1 == if was.0 != now.0 { change } else { was.1 }
  })
}

fn History.stamped_values(self) -> Timeline<(Amount?, ChangeNumber)> {
  timeline.combine(@entries, @last_changed, (entry, change) => (entry?.value, change))
}
