// Puts the journal's entries into words.
import ../share/amounts
import ../share/amounts { Unit }
import ../share/days
import ../share/direction { isolated }
import ./history { Entry, Revision }
import ./roles { Role }
import ./state { AccountChange, Calculator, Event, Load, Outcome, Rate }

// What the author did, to follow their name.
pub fn describe(event: Event, unit: Unit) -> Text {
  match event {
    :rate(none, _) => "added the rate"
    :rate(some(was), now) => rate_edit(was, now)
    :calculator(none, _) => "added the calculator"
    :calculator(some(was), now) => calculator_edit(was, now)
    :official(revision) => official_edit(revision, unit)
    :installed(revision) => installed_edit(revision, unit)
    :reviewed(first, last) => "reviewed {days.show_span(first, last)}"
    :taken_back(first, last) => "took back the review of {days.show_span(first, last)}"
    :account(change) => account_edit(change)
    :loaded(load) => "loaded {contents(load)}"
    :load_withdrawn(number, load) => "withdrew load #{number}, which had {contents(load)}"
    :checked(folio, day, outcome) =>
      "checked folio {isolated(folio)}, of {days.show(day)}, as {verdict(outcome)}"
    :checked_rest(count, first, last) => "checked {count.with_noun("remaining case", "remaining cases")} of {days.show_span(first, last)} as no change"
    :day_corrected(folio, was, now) =>
      "corrected the day of folio {isolated(folio)} from {days.show(was)} to {days.show(now)}"
  }
}

fn contents(load: Load) -> Text {
  "{load.count.with_noun("case", "cases")}, of {days.show_span(load.first, load.last)}"
}

fn verdict(outcome: Outcome) -> Text {
  match outcome {
    :no_change => "no change"
    :refund(amount) => "a refund of {amounts.show_cents(amount.units)}"
    :charge(amount) => "a charge of {amounts.show_cents(amount.units)}"
  }
}

fn account_edit(change: AccountChange) -> Text {
  (name, role) = (isolated(change.name), change.role)
  match change.step {
    :invited => "invited {name} as {with_article(role)}"
    :invitation_withdrawn => "withdrew the invitation of {name} as {with_article(role)}"
    :role_changed(was) => "changed the role of {name} from {was.name} to {role.name}"
    :disabled => "disabled the account of {name}, {with_article(role)}"
    :enabled => "enabled the account of {name}, {with_article(role)}"
  }
}

table with_article(role: Role) -> Str {
  :viewer    => "a viewer"
  :developer => "a developer"
  :analyst   => "an analyst"
  :admin     => "an admin"
}

fn rate_edit(was: Rate, now: Rate) -> Text {
  var edits = List<Text>()
  if was.name != now.name {
    edits.push("renamed “{isolated(was.name)}” to “{isolated(now.name)}”")
  }

  if was.unit != now.unit {
    edits.push("changed the unit from {was.unit.name} to {now.unit.name}")
  }

  if was.description != now.description { edits.push("edited the description") }
  edits.join(" and ")
}

fn calculator_edit(was: Calculator, now: Calculator) -> Text {
  var edits = List<Text>()
  if was.name != now.name {
    edits.push("renamed “{isolated(was.name)}” to “{isolated(now.name)}”")
  }

  if was.description != now.description { edits.push("edited the description") }
  edits.join(" and ")
}

fn official_edit(revision: Revision, unit: Unit) -> Text {
  match revision {
    :add(entry) => "entered the official value {terms(entry, unit)}"
    :correct(was, now) =>
      "corrected the official value to {terms(now, unit)}. It had been {terms(was, unit)}"
    :withdraw(entry) => "withdrew the official value {terms(entry, unit)}"
  }
}

fn installed_edit(revision: Revision, unit: Unit) -> Text {
  match revision {
    :add(entry) => "recorded that it used {terms(entry, unit)}"
    :correct(was, now) =>
      "corrected the installed value to {terms(now, unit)}. It had been {terms(was, unit)}"
    :withdraw(entry) => "withdrew the record that it used {terms(entry, unit)}"
  }
}

// All that an entry says, so that the journal keeps whatever a correction replaces.
fn terms(entry: Entry, unit: Unit) -> Text {
  value = entry.value.map(amount => unit.show(amount)) else "no value"
  var details = List<Text>()
  if not entry.source.is_blank() { details.push(isolated(entry.source)) }
  if entry.announced is some(day) { details.push("announced {days.show(day)}") }

  main = "{value} from {days.show(entry.from)}"
  if details.is_empty() { main } else { "{main} ({details.join(", ")})" }
}
