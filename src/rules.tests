// These tests break each rule in `State.rules` on purpose. The mutations never do, so nothing else
// would notice if a rule were weakened or removed.
import time
import ../share/days
import ./history { Entry }

const iva = Rate { name: "IVA", unit: :percent, description: "" }
const vat = Rate { ..iva, name: "VAT" }
const payroll = Calculator { name: "Payroll", description: "" }
const wages = Calculator { ..payroll, name: "Wages" }
const pair = Pair { rate: "iva", calculator: "payroll" }
const unused = Pair { ..pair, rate: "uma" }
const sixteen = Entry { from: time.Date { year: 1970, month: 1, day: 1 }, value: 16 }
const eight = Entry { from: sixteen.from.with_day(3), value: 8 }

// Today is day 9, or 10 January 1970, and the change that's being tried is the third.
const noon = Moment.epoch() + 234h
const this_change = 3

// IVA has a value and the UMA has none. Payroll has had the wrong IVA since day 2.
fn register() -> State {
  var db = State {}
  db.rates.insert("iva", iva)
  db.rates.insert("uma", Rate { ..iva, name: "UMA" })
  db.calculators.insert("payroll", payroll)
  enter(edit db, "iva", sixteen)
  install(edit db, pair, eight)
  db
}

// Returns the rule that Ann would break by this edit.
fn broken_rule(role: Role, make_edit: fn(edit State)) -> Text? {
  before = register()
  var after = copy before, tx = saved_state.fake_tx("ann", noon, role.rank())
  make_edit(edit after)
  saved_state.run_rules(before, after, edit tx)
  tx.broken_rule.map(error => "{error.text()}")
}

// ## Edits with their journal entries, which a test can then spoil

fn record(edit db: State, event: Event, rate: RateId?, calculator: CalculatorId?) {
  entry = Change { at: noon, author_id: "ann", event, rate, calculator, note: "" }
  db.journal.insert(db.next_change(), entry)
}

fn edit_rate(edit db: State, now: Rate) {
  db.rates.put("iva", now)
  record(edit db, :rate(iva, now), some("iva"), none)
}

fn rename_calculator(edit db: State) {
  db.calculators.put("payroll", wages)
  record(edit db, :calculator(payroll, wages), none, some("payroll"))
}

fn revise(edit db: State, rate: RateId, revision: Revision) {
  db.official.put(rate, db.official_of(rate).revised(revision, db.next_change()))
  record(edit db, :official(revision), rate, none)
}

fn enter(edit db: State, rate: RateId, entry: Entry) { revise(edit db, rate, :add(entry)) }

fn install(edit db: State, at: Pair, entry: Entry) {
  db.installed.put(at.ids(), db.comparison(at).installed.revised(:add(entry), db.next_change()))
  record(edit db, :installed(:add(entry)), at.rate, at.calculator)
}

fn review(edit db: State, first: Int, last: Int, change: ChangeNumber = this_change) {
  db.marks.put(pair.ids(), db.comparison(pair).marked(first, last, :reviewed(change)))
  record(edit db, :reviewed(days.date_of(first), days.date_of(last)), pair.rate, pair.calculator)
}

// A history that has been given one entry by this change.
fn begun_by(change: ChangeNumber) -> History { History.blank().revised(:add(sixteen), change) }

// ## Who may change what

test "only an admin can set someone else's name" {
  expect broken_rule(:viewer, db => db.names.put("ann", "Ann")) is none
  expect broken_rule(:admin, db => db.names.put("bo", "Bo")) is none
  expect broken_rule(:analyst, db => db.names.put("bo", "Bo"))
    == "only an admin can set someone else's name"
}

test "only an analyst changes official values" (role: Role) {
  expected: Text? = if role is :analyst { none } else { "only an analyst changes official values" }
  expect broken_rule(role, db => edit_rate(edit db, vat)) == expected
  expect broken_rule(role, db => enter(edit db, "uma", sixteen)) == expected
}

test "only a developer changes what's installed" (role: Role) {
  expected: Text? = if role is :developer {
    none
  } else {
    "only a developer changes what's installed"
  }

  expect broken_rule(role, db => rename_calculator(edit db)) == expected
  expect broken_rule(role, db => install(edit db, unused, sixteen)) == expected
}

test "only an analyst marks days as reviewed" (role: Role) {
  expected: Text? = if role is :analyst { none } else { "only an analyst marks days as reviewed" }
  expect broken_rule(role, db => review(edit db, 2, 8)) == expected
}

// ## Names and folios

test "no new name or folio can turn text around" {
  code = if each(true, false) { each(0x2029..0x2030) } else { each(0x2065..0x206b) }
  name = "A{Char.of(code) else panic("it's a character")}"
  expected: Text? = if code is 0x2029 | 0x202f | 0x2065 | 0x206a {
    none
  } else {
    "no new name or folio can turn text around"
  }

  expect broken_rule(:viewer, db => db.names.put("ann", name)) == expected
  expect broken_rule(:analyst, db => edit_rate(edit db, Rate { ..iva, name })) == expected
  expect broken_case_rule(:developer, db => load_case(edit db, 9, name)) == expected
  expect expected == broken_rule(:developer, db => {
    db.calculators.put("payroll", Calculator { ..payroll, name })
    record(edit db, :calculator(payroll, Calculator { ..payroll, name }), none, some("payroll"))
  })
}

// ## Values

test "a correction reopens just the days that it changes" {
  rule = "a correction reopens just the days that it changes"
  expect broken_rule(:analyst, db => db.official.put("uma", begun_by(1))) == rule
  expect broken_rule(:analyst, db => db.official.put("iva", begun_by(this_change))) == rule
  expect broken_rule(:analyst, db => db.official.remove("iva")) == rule
  expect broken_rule(:developer, db => db.installed.put(pair.ids(), begun_by(2))) == rule
}

test "a rate with values keeps its unit" {
  expect broken_rule(:analyst, db => edit_rate(edit db, Rate { ..iva, unit: :pesos }))
    == "a rate with values keeps its unit"
}

test "an official entry has a value" {
  stopped = Entry { ..eight, value: none }
  revision: Revision = each(:add(stopped), :correct(sixteen, stopped))
  expect broken_rule(:analyst, db => revise(edit db, "iva", revision))
    == "an official entry has a value"
}

test "an installation isn't dated in the future" {
  (today, tomorrow) = (sixteen.from.with_day(10), sixteen.from.with_day(11))
  expect broken_rule(:developer, db => install(edit db, pair, Entry { ..sixteen, from: today }))
    is none
  expect broken_rule(:developer, db => install(edit db, unused, Entry {
    ..sixteen,
    from: tomorrow,
  })) == "an installation isn't dated in the future"
}

test "a history's rate and calculator exist, and stay" {
  rule = "a history's rate and calculator exist"
  expect broken_rule(:analyst, db => enter(edit db, "isr", sixteen)) == rule
  expect broken_rule(:developer, db => install(edit db, Pair { ..pair, calculator: "x" }, sixteen))
    == rule
  expect broken_rule(:analyst, db => db.rates.remove("uma"))
    == "a rate or a calculator is never removed"
}

// ## Reviews

test "a review covers only past days that needed one" {
  // The last of these would outlast the next correction.
  (first, last, change) = each((1, 8, this_change), (2, 9, this_change), (2, 8, 99))
  expect broken_rule(:analyst, db => review(edit db, first, last, change: change))
    == "a review covers only past days that needed one"
}

test "a mark can't be erased, and only a review can be taken back" {
  expect broken_rule(
    :analyst,
    db => db.marks.put(pair.ids(), timeline.always(:reopened(this_change))),
  ) == "a review covers only past days that needed one"

  var db = register()
  review(edit db, 2, 5)
  reviewed = db.comparison(pair)
  expect reviewed.allows(reviewed.marked(2, 5, :reopened(4)), 4, 9)
  expect not reviewed.allows(reviewed.marked(2, 6, :reopened(4)), 4, 9)
  expect not reviewed.allows(reviewed.marked(2, 5, :reopened(3)), 4, 9)
  expect not reviewed.allows(reviewed.marked(2, 5, :reviewed(4)), 4, 9)
  expect not reviewed.allows(timeline.always(:unreviewed), 4, 9)
}

// ## Holds

// On the next day, a developer dates the right value from day 5, and marks these days.
fn backdating(marked: (Int, Int)?, standing: Standing) -> Text? {
  before = register()
  var after = copy before, tx = saved_state.fake_tx("ann", noon + 24h, Role.developer.rank())
  install(edit after, pair, Entry { ..sixteen, from: days.date_of(5) })
  _ = after.journal.update(this_change, entry => { entry.at = noon + 24h })
  if marked is some((first, last)) { set_marks(edit after, first, last, standing) }
  saved_state.run_rules(before, after, edit tx)
  tx.broken_rule.map(error => "{error.text()}")
}

test "an edit holds just the wrong days that it should" {
  rule = "an edit holds just the wrong days that it should"
  expect backdating((5, 9), :held(this_change)) is none
  expect backdating(each(none, some((6, 9)), some((4, 9)), some((5, 10))), :held(this_change))
    == rule
  expect backdating((5, 9), :held(2)) == rule
  expect backdating((5, 9), :reviewed(this_change)) == rule
}

test "an installation's entry doesn't cover another pair's marks" {
  broken = broken_rule(:developer, db => {
    install(edit db, unused, sixteen)
    set_marks(edit db, 2, 8, :held(this_change))
  })

  expect broken == "only an analyst marks days as reviewed"
}

// ## Cases

// Days 2 to 5 are reviewed, and the fourth change has loaded case a on day 7. Then Ann makes this
// edit.
fn broken_case_rule(role: Role, make_edit: fn(edit State)) -> Text? {
  var before = register()
  review(edit before, 2, 5)
  load_case(edit before, 7, "a")
  var after = copy before, tx = saved_state.fake_tx("ann", noon, role.rank())
  make_edit(edit after)
  saved_state.run_rules(before, after, edit tx)
  tx.broken_rule.map(error => "{error.text()}")
}

fn load_case(edit db: State, day: DayNumber, folio: Folio, count: Int = 1) {
  db.cases.put(("payroll", day, FolioKey.of(folio) else panic("it has a key")), Case {
    folio,
    load: db.next_change(),
  })

  load = Load { count, first: days.date_of(day), last: days.date_of(day) }
  record(edit db, :loaded(load), none, some("payroll"))
}

test "only a developer loads cases" (role: Role) {
  expected: Text? = if role is :developer { none } else { "only a developer loads cases" }
  expect broken_case_rule(role, db => load_case(edit db, 9, "b")) == expected
}

test "a case comes and goes with its load, and isn't in the future" {
  rule = "a case comes and goes with its load, and isn't in the future"
  expect broken_case_rule(:developer, db => load_case(edit db, 10, "b")) == rule
  expect broken_case_rule(:developer, db => {
    db.cases.put(("payroll", 9, "b"), Case { folio: "b", load: db.next_change() })
  }) == rule

  expect broken_case_rule(:developer, db => load_case(edit db, 9, "b", count: 2))
    == "an entry says just what was done"
}

fn record_withdrawal(edit db: State, number: ChangeNumber) {
  load = Load { count: 1, first: days.date_of(7), last: days.date_of(7) }
  record(edit db, :load_withdrawn(number, load), none, some("payroll"))
}

test "only an analyst removes a case" (role: Role) {
  broken = broken_case_rule(role, db => {
    db.cases.remove(("payroll", 7, "a"))
    record_withdrawal(edit db, 4)
  })

  expect broken
    == if role is :analyst { none } else { "only an analyst checks a case or removes one" }
}

test "a withdrawal removes just its load's cases" {
  expect broken_case_rule(:analyst, db => record_withdrawal(edit db, 4))
    == "an entry says just what was done"
  broken = broken_case_rule(:analyst, db => {
    db.cases.remove(("payroll", 7, "a"))
    record_withdrawal(edit db, 3)
  })

  expect broken == "a case comes and goes with its load, and isn't in the future"
}

test "a load reopens just the reviewed days of its cases" {
  (first, last, is_fair) = each((4, 4, true), (4, 5, false), (5, 5, false), (6, 6, false))
  broken = broken_case_rule(:developer, db => {
    set_marks(edit db, first, last, :reopened(db.next_change()))
    load_case(edit db, 4, "b")
  })

  expect broken == if is_fair { none } else { "a load reopens just the reviewed days of its cases" }
}

fn check_case(
  edit db: State,
  day: DayNumber,
  number: ChangeNumber = 5,
  told: Outcome = :no_change,
) {
  db.checks.put(("iva", "payroll", day, 4, "a"), Check { outcome: :no_change, number })
  record(edit db, :checked("a", days.date_of(day), told), pair.rate, pair.calculator)
}

test "only an analyst checks a case" (role: Role) {
  expected: Text? = if role is :analyst {
    none
  } else {
    "only an analyst checks a case or removes one"
  }

  expect broken_case_rule(role, db => check_case(edit db, 7)) == expected
}

test "a check is of a past day that's waiting, and only goes with its load" {
  // These are a right day, a reviewed one, today, and a check that would never lapse.
  (day, number) = each((1, 5), (4, 5), (9, 5), (7, 99))
  expect broken_case_rule(:analyst, db => check_case(edit db, day, number: number))
    == "a check is of a past day that's waiting, and only goes with its load"
}

test "a day with an unchecked case isn't reviewed" {
  expect broken_case_rule(:analyst, db => review(edit db, 6, 6, change: 5)) is none
  expect broken_case_rule(:analyst, db => review(edit db, 6, 8, change: 5))
    == "a day with an unchecked case isn't reviewed"
}

test "an analyst's edit holds just the day whose check it lapses" {
  var before = register()
  load_case(edit before, 7, "a")
  before.checks.put(("iva", "payroll", 7, 3, "a"), Check { outcome: :no_change, number: 4 })
  record(edit before, :checked("a", days.date_of(7), :no_change), pair.rate, pair.calculator)

  var after = copy before, tx = saved_state.fake_tx("ann", noon, Role.analyst.rank())
  enter(edit after, "iva", eight)
  held = each(none, some((7, 7)), some((6, 7)))
  if held is some((first, last)) { set_marks(edit after, first, last, :held(5)) }
  saved_state.run_rules(before, after, edit tx)
  expected: Text? = if held == (7, 7) {
    none
  } else {
    "an edit holds just the wrong days that it should"
  }

  expect tx.broken_rule.map(error => "{error.text()}") == expected
}

test "a one-step check is of its own days, and as no change" {
  (last, outcome, is_fair) =
    each((8, Outcome.no_change, true), (6, Outcome.no_change, false), (8, Outcome.charge(1), false))
  broken = broken_case_rule(:analyst, db => {
    db.checks.put(("iva", "payroll", 7, 4, ""), Check { outcome, number: 5 })
    record(
      edit db,
      :checked_rest(1, days.date_of(6), days.date_of(last)),
      pair.rate,
      pair.calculator,
    )
  })

  expect broken == if is_fair { none } else { "an entry says just what was done" }
}

test "a one-step check replaces a lapsed No change, and no refund or charge" (outcome: Outcome) {
  var before = register()
  load_case(edit before, 7, "a")
  before.checks.put(("iva", "payroll", 7, 3, "a"), Check { outcome, number: 4 })
  record(edit before, :checked("a", days.date_of(7), outcome), pair.rate, pair.calculator)
  enter(edit before, "iva", Entry { ..eight, value: 17 })

  var after = copy before, tx = saved_state.fake_tx("ann", noon, Role.analyst.rank())
  after.checks.put(("iva", "payroll", 7, 3, "a"), Check { outcome: :no_change, number: 6 })
  record(edit after, :checked_rest(1, days.date_of(7), days.date_of(7)), pair.rate, pair.calculator)
  saved_state.run_rules(before, after, edit tx)
  expect (tx.broken_rule is none) == (outcome is :no_change)
}

test "a check's entry has its case and its outcome" {
  rule = "an entry says just what was done"
  expect broken_case_rule(:analyst, db => check_case(edit db, 8)) == rule
  expect broken_case_rule(:analyst, db => check_case(edit db, 7, told: :refund(1))) == rule
}

// ## Correcting a case's day

// Moves case a from day 7, and touches nothing else.
fn move_case(edit db: State, day: DayNumber, load: ChangeNumber = 4) {
  db.cases.remove(("payroll", 7, "a"))
  db.cases.put(("payroll", day, "a"), Case { folio: "a", load, corrected: db.next_change() })
  record(edit db, :day_corrected("a", days.date_of(7), days.date_of(day)), none, some("payroll"))
}

test "only an analyst corrects a case's day" (role: Role) {
  expected: Text? = if role is :analyst { none } else { "only an analyst corrects a case's day" }
  expect broken_case_rule(role, db => move_case(edit db, 9)) == expected
}

test "a correction moves just its case, to another day that has come, and keeps its load" {
  rule = "an entry says just what was done"
  expect broken_case_rule(:analyst, db => move_case(edit db, 7)) == rule
  expect broken_case_rule(:analyst, db => move_case(edit db, 8, load: 5)) == rule
  expect broken_case_rule(:analyst, db => {
    move_case(edit db, 8)
    db.cases.put(("payroll", 8, "b"), Case { folio: "b", load: 4 })
  }) == rule

  expect broken_case_rule(:analyst, db => move_case(edit db, 10))
    == "a case comes and goes with its load, and isn't in the future"
}

test "a correction reopens just the reviewed day that its unchecked case arrives on" {
  reopened = each(none, some((4, 4)), some((4, 5)))
  broken = broken_case_rule(:analyst, db => {
    if reopened is some((first, last)) { set_marks(edit db, first, last, :reopened(5)) }
    move_case(edit db, 4)
  })

  expect broken == if reopened == (4, 4) { none } else { "an entry says just what was done" }
}

test "a correction holds just the day on which its case's check lapses" {
  var before = register()
  load_case(edit before, 7, "a")
  before.checks.put(("iva", "payroll", 7, 3, "a"), Check { outcome: :no_change, number: 4 })
  record(edit before, :checked("a", days.date_of(7), :no_change), pair.rate, pair.calculator)

  // Day 1 has the same values as day 7 from now on, and day 8 always had.
  install(edit before, pair, Entry { ..eight, from: days.date_of(1) })
  (day, is_held) = (each(1, 8), each(true, false))
  var after = copy before, tx = saved_state.fake_tx("ann", noon, Role.analyst.rank())
  if is_held { set_marks(edit after, day, day, :held(6)) }
  move_case(edit after, day, load: 3)
  after.checks.remove(("iva", "payroll", 7, 3, "a"))
  carry(edit after, day)
  saved_state.run_rules(before, after, edit tx)
  expect (tx.broken_rule is none) == (is_held == (day == 1))
}

// Cases a and b of day 7 were checked in one step. Then Ann moves a, and edits the checks.
fn is_fair_carry(day: DayNumber, edit_checks: fn(edit State)) -> Bool {
  var before = register()
  before.cases.put(("payroll", 7, "b"), Case { folio: "b", load: 3 })
  load_case(edit before, 7, "a", count: 2)
  before.checks.put(("iva", "payroll", 7, 3, ""), Check { outcome: :no_change, number: 4 })
  record(
    edit before,
    :checked_rest(2, days.date_of(7), days.date_of(7)),
    pair.rate,
    pair.calculator,
  )

  var after = copy before, tx = saved_state.fake_tx("ann", noon, Role.analyst.rank())
  move_case(edit after, day, load: 3)
  edit_checks(edit after)
  saved_state.run_rules(before, after, edit tx)
  tx.broken_rule is none
}

fn carry(edit db: State, day: DayNumber, folio: Str = "a", outcome: Outcome = :no_change) {
  db.checks.put(("iva", "payroll", day, 3, folio), Check { outcome, number: 4 })
}

test "a correction carries its case's check just to the same values, and touches no other" {
  expect is_fair_carry(8, db => carry(edit db, 8)) and not is_fair_carry(8, _ => {})
  expect is_fair_carry(1, _ => {}) and not is_fair_carry(1, db => carry(edit db, 1))
  expect not is_fair_carry(8, db => carry(edit db, 8, outcome: :refund(1)))
  expect not is_fair_carry(1, db => carry(edit db, 7, folio: "b"))
  expect not is_fair_carry(1, db => db.checks.remove(("iva", "payroll", 7, 3, "")))
}

// ## The journal

test "the journal is never edited" {
  expect broken_rule(:admin, db => _ = db.journal.update(1, entry => { entry.note = "Edited" }))
    == "the journal is never edited"
  expect broken_rule(:admin, db => db.journal.remove(1)) == "the journal is never edited"
}

// Returns the rule that's broken if the entry for a fair review is spoiled in this way.
fn spoiled_review(spoil: fn(edit Change)) -> Text? {
  broken_rule(:analyst, db => {
    review(edit db, 2, 8)
    _ = db.journal.update(this_change, spoil)
  })
}

test "a change is recorded under its author's name" {
  expect spoiled_review(entry => { entry.author_id = "bo" })
    == "a change is recorded under its author's name"
}

test "an author's name is never changed or erased" {
  var before = register()
  for id in ["ann", "bo"] { before.names.put(id, "Someone") }

  // Only Ann has made any changes.
  (id, role) = each(("ann", Role.analyst), ("ann", :admin), ("bo", :admin))
  var after = copy before, tx = saved_state.fake_tx("ann", noon, role.rank())
  if each(true, false) { after.names.put(id, "Someone else") } else { after.names.remove(id) }
  saved_state.run_rules(before, after, edit tx)
  expected: Text? = if id == "ann" { "an author's name is never changed or erased" } else { none }
  expect tx.broken_rule.map(error => "{error.text()}") == expected
}

test "an entry has its change's number and time" {
  rule = "an entry has its change's number and time"
  expect spoiled_review(entry => { entry.at = noon - 1h }) == rule

  broken = broken_rule(:analyst, db => {
    edit_rate(edit db, vat)
    record(edit db, :rate(iva, vat), some("iva"), none)
  })

  expect broken == rule
}

test "every change is in the journal" {
  rule = "every change is in the journal"
  expect broken_rule(:analyst, db => db.rates.put("iva", vat)) == rule
  expect broken_rule(:developer, db => db.calculators.put("payroll", wages)) == rule
  expect broken_rule(:analyst, db => db.official.put("uma", begun_by(this_change))) == rule
  expect broken_rule(:developer, db => db.installed.put(unused.ids(), begun_by(this_change)))
    == rule
  expect spoiled_review(entry => { entry.rate = some("uma") }) == rule
  expect spoiled_review(entry => { entry.calculator = none }) == rule

  // One entry can't cover two edits.
  broken = broken_rule(:analyst, db => {
    db.rates.put("iva", vat)
    review(edit db, 2, 8)
  })

  expect broken == rule
}

test "an entry says just what was done" {
  rule = "an entry says just what was done"
  (first, last) = (days.date_of(2), days.date_of(8))
  expect spoiled_review(entry => { entry.event = :reviewed(first, days.date_of(7)) }) == rule
  expect spoiled_review(entry => { entry.event = :taken_back(first, last) }) == rule

  // None of these was done at all.
  expect broken_rule(:admin, db => record(edit db, :rate(iva, vat), some("iva"), none)) == rule
  expect broken_rule(
    :admin,
    db => record(edit db, :calculator(payroll, wages), none, some("payroll")),
  ) == rule
  expect broken_rule(:admin, db => record(edit db, :official(:add(eight)), some("iva"), none))
    == rule
  expect broken_rule(
    :admin,
    db => record(edit db, :installed(:add(sixteen)), pair.rate, pair.calculator),
  ) == rule
  expect broken_rule(:admin, db => record(edit db, :official(:add(eight)), none, none)) == rule
}

test "an entry can't hide a value that it replaced" {
  rule = "an entry says just what was done"
  (nine, misquoted) = (Entry { ..sixteen, value: 9 }, Entry { ..sixteen, value: 15 })
  expect broken_rule(:analyst, db => revise(edit db, "iva", :correct(sixteen, nine))) is none
  expect broken_rule(:analyst, db => revise(edit db, "iva", :correct(misquoted, nine))) == rule
  expect broken_rule(:analyst, db => revise(edit db, "iva", :withdraw(misquoted))) == rule
  expect broken_rule(:analyst, db => enter(edit db, "iva", nine)) == rule
}

// ## Accounts

// Returns the rule that's broken if Bo is made an analyst, with this entry in the journal.
fn promotion(role: Role, told: AccountChange?) -> Text? {
  var before = register(), tx = saved_state.fake_tx("ann", noon, role.rank())
  bo = members.add_account(edit tx, "bo@example.com", members.no_password(), database).id
  before.names.put(bo, "Bo")
  members.set_role(edit tx, bo, Role.analyst.rank(), members.allowed_by_app(), database)

  var after = copy before
  if told is some(change) {
    id = if change.id == "bo" { bo } else { change.id }
    record(edit after, :account(AccountChange { ..change, id }), none, none)
  }

  saved_state.run_rules(before, after, edit tx)
  tx.broken_rule.map(error => "{error.text()}")
}

const promoted = AccountChange {
  id: "bo",
  name: "Bo",
  role: :analyst,
  step: :role_changed(:developer),
}

test "every role that's given is in the journal" {
  rule = "every role that's given is in the journal"
  expect promotion(:admin, promoted) is none
  expect promotion(:admin, none) == rule
  expect promotion(:admin, AccountChange { ..promoted, role: :viewer }) == rule
  expect promotion(:admin, AccountChange { ..promoted, id: "cy", name: "" }) == rule
}

test "an entry about an account is an admin's, and has that person's name" {
  expect promotion(:analyst, promoted) == "only an admin records a change to an account"
  expect promotion(:admin, AccountChange { ..promoted, name: "Cy" })
    == "an entry says just what was done"
}

// ## The rows that a release starts with

// Whether a start would accept the register, once days 2 to 5 are reviewed and it's then spoiled.
fn is_accepted(spoil: fn(edit State)) -> Bool {
  var db = register()
  review(edit db, 2, 5)
  spoil(edit db)
  db.passes_audit()
}

fn set_marks(edit db: State, first: Int, last: Int, standing: Standing) {
  db.marks.put(pair.ids(), db.comparison(pair).marked(first, last, standing))
}

test "a start refuses a review that isn't in the journal" {
  expect is_accepted(_ => {})

  // The first would outlast the next correction, and the second is an installation's number.
  expect not is_accepted(db => set_marks(edit db, 2, 5, :reviewed(99)))
  expect not is_accepted(db => set_marks(edit db, 2, 5, :reviewed(2)))
  expect not is_accepted(db => set_marks(edit db, 2, 5, :reopened(this_change)))
  expect not is_accepted(db => set_marks(edit db, 1, 5, :reviewed(this_change)))
  expect not is_accepted(db => set_marks(edit db, 2, 6, :reviewed(this_change)))
  expect not is_accepted(db => db.installed.remove(pair.ids()))
}

test "a start refuses a hold that doesn't name an edit of one of that pair's histories" {
  expect is_accepted(db => set_marks(edit db, 6, 7, :held(each(1, 2))))
  expect not is_accepted(db => {
    enter(edit db, "uma", sixteen)
    set_marks(edit db, 6, 7, :held(each(this_change, 4, 99)))
  })
}

test "a start accepts a hold that names a case's correction, on just its new day" {
  (first, last) = each((8, 8), (7, 8), (8, 9))
  expect (first == last) == is_accepted(db => {
    load_case(edit db, 7, "a")
    move_case(edit db, 8)
    set_marks(edit db, first, last, :held(5))
  })
}

test "a start refuses a value whose last change isn't in the journal, or a gap in the numbers" {
  expect not is_accepted(db => db.official.put("iva", begun_by(99)))
  expect not is_accepted(db => db.official.put("uma", begun_by(1)))
  expect not is_accepted(db => db.installed.put(pair.ids(), begun_by(1)))
  expect not is_accepted(
    db => db.journal.put(5, db.journal.get(1) else panic("there's a first entry"))
  )
}

// With no journal before it, a change is audited just as a start is.
test "the invariants run the audit" {
  var db = register(), tx = saved_state.fake_tx("ann", noon)
  db.journal.clear()
  saved_state.run_rules(db, copy db, edit tx)
  expect tx.broken_rule.map(error => "{error.text()}")
    == "each day's review and last change are in the journal"
}

test "a start refuses a case on a reviewed day that has no check, or a check that isn't in the journal" {
  var db = register()
  load_case(edit db, 4, "a")
  expect db.checks_pass_audit()

  key: CheckKey = ("iva", "payroll", 4, 3, "a")
  record(edit db, :checked("a", days.date_of(4), :no_change), pair.rate, pair.calculator)
  review(edit db, 2, 5, change: 5)
  expect not db.checks_pass_audit()

  number = each(4, 3, 99)
  db.checks.put(key, Check { outcome: :no_change, number })
  expect db.checks_pass_audit() == (number == 4)
}
