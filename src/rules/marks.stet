// The rules about which days are reviewed, held or reopened.
part of state

// Whether marks have changed only in the pairs that this change's edit, load or corrected day bears
// on. Just which days those hold or reopen is then up to `an_edit_holds_its_days`,
// `a_load_reopens_its_days` or `is_exact_correction`, so a rule about reviews can let them through.
fn marks_are_side_effects(before: State, after: State) -> Bool {
  after.marks.all_changes(before.marks, (ids, _, _) => {
    entry = after.journal.get(before.next_change())
    after.installed.has(ids) and match entry?.subject() {
      some(:official(rate)) => rate == ids.0
      some(:installed(pair)) => pair.ids() == ids
      some(:cases(calculator)) => calculator == ids.1 and entry?.event.places_cases() == true
      else => false
    }
  })
}

// This covers taking a review back too, but not the days that another change holds or reopens.
fn a_review_covers_only_days_that_are_due(before: State, after: State, edit tx: Tx) {
  (change, today) = (before.next_change(), office.today(tx.now))
  are_due = marks_are_side_effects(before, after)
    or after.marks.all_changes(before.marks, (ids, _, now) => {
      comparison = before.comparison(Pair.of(ids))
      now is some(new_marks) and comparison.allows(new_marks, change, today.day_number())
    })

  kept = tx.keeps_rule("a review covers only past days that needed one", are_due)
  proved require kept
}

fn a_reviewed_day_has_no_unchecked_case(before: State, after: State, edit tx: Tx) {
  are_checked = after.journal.all_changes(before.journal, (_, _, now) => {
    (now?.subject(), now?.event) is not (some(:marks(pair)), some(:reviewed(first, last)))
      or before.count_unchecked_cases(pair, first.day_number(), last.day_number()) == 0
  })

  kept = tx.keeps_rule("a day with an unchecked case isn't reviewed", are_checked)
  proved require kept
}

// holds.stet says which days those are.
fn an_edit_holds_its_days(before: State, after: State, edit tx: Tx) {
  today = office.today(tx.now)
  holds_days = match after.journal.get(before.next_change())?.subject() {
    some(:official(rate)) =>
      after.uses_of(rate).all(pair => holds_its_days(pair, before, after, today))
    some(:installed(pair)) => holds_its_days(pair, before, after, today)
    else => true
  }

  kept = tx.keeps_rule("an edit holds just the wrong days that it should", holds_days)
  proved require kept
}

// The pair's marks are as they were, apart from the holds that its new values call for.
fn holds_its_days(pair: Pair, before: State, after: State, today: Date) -> Bool {
  claim result == has_its_holds(pair, before, after, today)

  now = after.comparison(pair)
  now.marks.agrees_with(before.marks_with_holds(pair, now.official, now.installed, today))
}

pub spec fn has_its_holds(pair: Pair, before: State, after: State, today: Date) -> Bool {
  now = after.comparison(pair)
  every day: Day {
    is_held = before.would_hold(pair, now.official, now.installed, today, day)
    after.mark_on(pair, day)
      == if is_held { :held(before.next_change()) } else { before.mark_on(pair, day) }
  }
}

fn a_load_reopens_its_days(before: State, after: State, edit tx: Tx) {
  reopens_days = after.journal.all_changes(before.journal, (_, _, now) => {
    (now?.subject(), now?.event) is not (some(:cases(calculator)), some(:loaded(_)))
      or reopens_its_days(calculator, before, after)
  })

  kept = tx.keeps_rule("a load reopens just the reviewed days of its cases", reopens_days)
  proved require kept
}

fn reopens_its_days(calculator: CalculatorId, before: State, after: State) -> Bool {
  claim result
    == every pair in after.uses_in(calculator) { has_its_reopenings(pair, before, after) }

  change = before.next_change()
  loaded_days = after.days_loaded_by(calculator, change)
  after.uses_in(calculator).all(pair => {
    after.comparison(pair).marks
      .agrees_with(before.comparison(pair).reopened_on(loaded_days, change))
  })
}

pub spec fn has_its_reopenings(pair: Pair, before: State, after: State) -> Bool {
  change = before.next_change()
  every day: Day {
    is_reopened = after.has_loaded(pair.calculator, change, day)
      and before.comparison(pair).on(day).standing is :reviewed(_)
    after.mark_on(pair, day)
      == if is_reopened { :reopened(change) } else { before.mark_on(pair, day) }
  }
}
