// What a value has been on each day: either a rate's official value, or what one calculator used.
import ../share/amounts { Amount }
import ./timeline
import ./timeline { Day, Timeline }

// Changes are numbered from 1 in the order that they're made, and 0 comes before them all.
pub type ChangeNumber = Int

pub data Entry {
  value: Amount?,          // It's none if a calculator stopped using the rate.
  source: Text = "",       // The decree or the release.
  announced: Day? = none,  // Only an official value has this.
}

// `last_changed` has, for each day, the last change that gave that day a different value. A review
// only counts while it's newer than that. So a correction reopens days without touching the
// reviews, and putting the old value back can't close them again.
pub type History {
  pub readonly entries: Timeline<Entry?> = timeline.always(none),
  pub readonly last_changed: Timeline<ChangeNumber> = timeline.always(0),
}

pub fn History.blank() -> History { History {} }

pub fn History.value_on(self, day: Day) -> Amount? { @entries.on(day)?.value }

pub fn History.values(self) -> Timeline<Amount?> {
  claim every day: Day { result.on(day) == @value_on(day) }

  @entries.map(entry => entry?.value)
}

pub fn History.has_entry_on(self, day: Day) -> Bool { @entries.step_on(day) is not none }

// One edit to a history. An entry is known by its first day, and a correction can move it.
pub type Revision =
  | add(from: Day, entry: Entry)
  | correct(was_from: Day, from: Day, entry: Entry)
  | withdraw(from: Day)

// This is the only way to change a history.
pub fn History.revised(self, revision: Revision, change: ChangeNumber) -> History {
  claim every day: Day { is_stamped_on(day, self, result, change) }

  entries = match revision {
    :add(from, entry) => @entries.with_step(from, entry)
    :correct(was_from, from, entry) => @entries.without_step(was_from).with_step(from, entry)
    :withdraw(from) => @entries.without_step(from)
  }

  differs = timeline.combine(@entries, entries, (was, now) => was?.value != now?.value)
  last_changed = timeline.combine(differs, @last_changed, (is_different, earlier) => {
    if is_different { change } else { earlier }
  })

  History { entries, last_changed }
}

// The day bears this change's number if its value has changed, and otherwise keeps the one it had.
pub spec fn is_stamped_on(day: Day, before: History, after: History, change: ChangeNumber) -> Bool {
  is_different = before.value_on(day) != after.value_on(day)
  after.last_changed.on(day) == if is_different { change } else { before.last_changed.on(day) }
}

// The same test for all days, which `State.rules` runs on each history that's saved.
pub fn is_stamped(before: History, after: History, change: ChangeNumber) -> Bool {
  claim result == every day: Day { is_stamped_on(day, before, after, change) }

  timeline.on_every_day(before.stamped_values(), after.stamped_values(), (was, now) => {
    now.1 == if was.0 != now.0 { change } else { was.1 }
  })
}

fn History.stamped_values(self) -> Timeline<(Amount?, ChangeNumber)> {
  timeline.combine(@entries, @last_changed, (entry, change) => (entry?.value, change))
}
