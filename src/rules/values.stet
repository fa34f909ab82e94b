// The rules about names, rates, calculators and their two kinds of history.
part of state

// One that an earlier release saved may stay, and goes with its case if that's corrected to another
// day.
fn new_names_are_plain(before: State, after: State, edit tx: Tx) {
  are_plain = after.names.all_new_values(before.names, it => it, name => is_plain(name))
    and after.rates.all_new_values(before.rates, it => it.name, name => is_plain(name))
    and after.calculators.all_new_values(before.calculators, it => it.name, name => is_plain(name))
    and (corrects_a_day(before, after)
      or after.cases.all_new_values(before.cases, it => it.folio, folio => is_plain(folio)))
  kept = tx.keeps_rule("no new name or folio can turn text around", are_plain)
  proved require kept
}

fn is_plain(text: Str) -> Bool { not direction.has_control(text) }

fn rates_and_calculators_stay(before: State, after: State, edit tx: Tx) {
  keeps_all = after.rates.all_changes(before.rates, (_, _, now) => now is not none)
    and after.calculators.all_changes(before.calculators, (_, _, now) => now is not none)
  kept = tx.keeps_rule("a rate or a calculator is never removed", keeps_all)
  proved require kept
}

// A day's stamp is what reopens its review and lapses its checks (history.stet).
fn an_edit_stamps_the_days_it_changes(before: State, after: State, edit tx: Tx) {
  change = before.next_change()
  stamps_days = after.official.all_changes(
    before.official,
    (_, was, now) => is_revision(was, now, change),
  )
    and after.installed.all_changes(
      before.installed,
      (_, was, now) => is_revision(was, now, change),
    )
  kept = tx.keeps_rule("a correction reopens just the days that it changes", stamps_days)
  proved require kept
}

// A history is never removed, and a change stamps its number on just the days that it alters.
fn is_revision(was: History?, now: History?, change: ChangeNumber) -> Bool {
  now is some(after) and history.is_stamped(was else History.blank(), after, change)
}

fn a_rate_with_values_keeps_its_unit(before: State, after: State, edit tx: Tx) {
  keeps_units = after.rates.all_changes(before.rates, (id, was, now) => {
    was is none or was?.unit == now?.unit or not before.has_values(id)
  })

  kept = tx.keeps_rule("a rate with values keeps its unit", keeps_units)
  proved require kept
}

fn an_official_entry_has_a_value(before: State, after: State, edit tx: Tx) {
  has_value =
    after.journal.all_new_values(before.journal, it => it.event, event => not lacks_value(event))
  kept = tx.keeps_rule("an official entry has a value", has_value)
  proved require kept
}

// Only a calculator can stop having a value, and a report would panic on such an official entry.
fn lacks_value(event: Event) -> Bool {
  event is :official(:add(entry) | :correct(_, entry)) and entry.value is none
}

fn no_installation_is_in_the_future(before: State, after: State, edit tx: Tx) {
  today = office.today(tx.now)
  is_in_the_past = after.installed.all_changes(before.installed, (_, was, now) => {
    now is some(saved) and saved.adds_nothing_after(was else History.blank(), today)
  })

  kept = tx.keeps_rule("an installation isn't dated in the future", is_in_the_past)
  proved require kept
}
