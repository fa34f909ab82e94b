// These tests break each rule in `State.rules` on purpose. The mutations never do, so nothing else
// would notice if a rule were weakened or removed.
import time
import ./history { Entry }

const iva = Rate { name: "IVA", unit: :percent, description: "" }
const payroll = Calculator { name: "Payroll", description: "" }
const pair = (RateId("iva"), CalculatorId("payroll"))

fn change_by(author_id: Str) -> Change {
  Change {
    at: Moment.epoch(),
    author_id,
    event: :rate(none, iva),
    rate: none,
    calculator: none,
    note: "",
  }
}

// Returns the rule that Ann would break by this edit, in a register where IVA has a value and
// the UMA has none. Payroll has had the wrong IVA since day 2, and today is day 9, or 10 January
// 1970.
fn broken_rule(role: Role, make_edit: fn(edit State)) -> Text? {
  var before = State {}
  before.rates.insert("iva", iva)
  before.rates.insert("uma", Rate { ..iva, name: "UMA" })
  before.calculators.insert("payroll", payroll)
  before.official.insert("iva", begun_by(1))
  before.installed.insert(
    pair,
    History.blank().revised(:add(Entry { ..sixteen, from: sixteen.from.with_day(3), value: 8 }), 1),
  )
  before.journal.insert(1, change_by("bo"))
  var after = copy before, tx = saved_state.fake_tx("ann", Moment.epoch() + 240h, role.rank())
  after.journal.insert(2, change_by("ann"))
  make_edit(edit after)
  saved_state.run_rules(before, after, edit tx)
  tx.broken_rule.map(error => "{error.text()}")
}

test "only an admin can set someone else's name" {
  expect broken_rule(:viewer, db => db.names.put("ann", "Ann")) is none
  expect broken_rule(:admin, db => db.names.put("bo", "Bo")) is none
  expect broken_rule(:analyst, db => db.names.put("bo", "Bo"))
    == "only an admin can set someone else's name"
}

const sixteen = Entry { from: time.Date { year: 1970, month: 1, day: 1 }, value: 16 }

// A history that has been given one entry by this change.
fn begun_by(change: ChangeNumber) -> History { History.blank().revised(:add(sixteen), change) }

test "only an analyst changes official values" (role: Role) {
  expected: Text? = if role is :analyst { none } else { "only an analyst changes official values" }
  expect broken_rule(role, db => db.rates.put("iva", Rate { ..iva, name: "VAT" })) == expected
  expect broken_rule(role, db => db.official.put("uma", begun_by(2))) == expected
}

test "only a developer changes what's installed" (role: Role) {
  expected: Text? = if role is :developer {
    none
  } else {
    "only a developer changes what's installed"
  }

  expect broken_rule(role, db => db.calculators.put("payroll", Calculator {
    ..payroll,
    name: "Wages",
  })) == expected

  expect broken_rule(role, db => db.installed.put(("uma", pair.1), begun_by(2))) == expected
}

test "a correction reopens just the days that it changes" {
  rule = "a correction reopens just the days that it changes"
  expect broken_rule(:analyst, db => db.official.put("uma", begun_by(1))) == rule
  expect broken_rule(:analyst, db => db.official.put("iva", begun_by(2))) == rule
  expect broken_rule(:analyst, db => db.official.remove("iva")) == rule
  expect broken_rule(:developer, db => db.installed.put(pair, begun_by(1))) == rule
}

test "a rate with values keeps its unit" {
  expect broken_rule(:analyst, db => db.rates.put("iva", Rate { ..iva, unit: :pesos }))
    == "a rate with values keeps its unit"
}

test "an installation isn't dated in the future" {
  entry = Entry { ..sixteen, from: sixteen.from.with_day(11) }
  expect broken_rule(
    :developer,
    db => db.installed.put(("uma", pair.1), History.blank().revised(:add(entry), 2)),
  ) == "an installation isn't dated in the future"
}

test "a history's rate and calculator exist, and stay" {
  rule = "a history's rate and calculator exist"
  expect broken_rule(:analyst, db => db.official.put("isr", begun_by(2))) == rule
  expect broken_rule(:developer, db => db.installed.put(("iva", "x"), begun_by(2))) == rule
  expect broken_rule(:analyst, db => db.rates.remove("uma"))
    == "a rate or a calculator is never removed"
}

fn review(edit db: State, first: Int, last: Int, change: ChangeNumber) {
  comparison = db.comparison(Pair { rate: pair.0, calculator: pair.1 })
  db.marks.put(pair, comparison.marked(first, last, :reviewed(change)))
}

test "only an analyst marks days as reviewed" (role: Role) {
  expected: Text? = if role is :analyst { none } else { "only an analyst marks days as reviewed" }
  expect broken_rule(role, db => review(edit db, 2, 8, 2)) == expected
}

test "a review covers only past days that needed one" {
  // The last of these would outlast the next correction.
  (first, last, change) = each((1, 8, 2), (2, 9, 2), (2, 8, 99))
  expect broken_rule(:analyst, db => review(edit db, first, last, change))
    == "a review covers only past days that needed one"
}

test "a mark can't be erased, and only a review can be taken back" {
  rule = "a review covers only past days that needed one"
  expect broken_rule(:analyst, db => db.marks.put(pair, timeline.always(:reopened(2)))) == rule

  unmarked = Comparison {
    official: begun_by(1),
    installed: begun_by(1),
    marks: timeline.always(:unreviewed),
  }

  reviewed = Comparison { ..unmarked, marks: unmarked.marked(2, 5, :reviewed(2)) }
  expect reviewed.allows(reviewed.marked(2, 5, :reopened(3)), 3, 9)
  expect not reviewed.allows(reviewed.marked(2, 6, :reopened(3)), 3, 9)
  expect not reviewed.allows(reviewed.marked(2, 5, :reopened(2)), 3, 9)
  expect not reviewed.allows(reviewed.marked(2, 5, :reviewed(3)), 3, 9)
  expect not reviewed.allows(unmarked.marks, 3, 9)
}

test "the journal is never edited" {
  expect broken_rule(:admin, db => db.journal.put(1, change_by("ann")))
    == "the journal is never edited"
  expect broken_rule(:admin, db => db.journal.remove(1)) == "the journal is never edited"
}

test "a change is recorded under its author's name" {
  expect broken_rule(:admin, db => db.journal.put(2, change_by("bo")))
    == "a change is recorded under its author's name"
}

test "every change is in the journal" {
  broken = broken_rule(:analyst, db => {
    db.rates.put("iva", Rate { ..iva, name: "VAT" })
    db.journal.remove(2)
  })

  expect broken == "every change is in the journal"
}
