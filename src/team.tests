// What the scenes share. A scene starts on 1 March 2027, at about 03:00 in Mexico City.
import calls { Edit, Seen }
import time { Date }
import extra/data_table { Query }
import server/scenarios { TestClient, move_clock }
import ../share/amounts { Amount, Unit }
import ../share/days
import ./calculators { CalculatorDetails }
import ./cases { AffectedCase, CasePage }
import ./checks
import ./corrections { Placement }
import ./installed { Installation }
import ./loads
import ./official { OfficialValue }
import ./people { invited }
import ./rates { RateDetails }
import ./state { CalculatorId, Note, Outcome, Pair, RateId }
import ./reports
import ./reports { Stretch }
import ./reviews

pub fn date(text: Str) -> Date { Date.parse(text) else panic("that isn't a date") }

// Ana is an analyst, and Dev is a developer.
pub data Team { ana: TestClient, dev: TestClient }

pub fn Team.new() -> Team {
  Team { ana: invited("ana", :analyst).0, dev: invited("dev", :developer).0 }
}

pub fn Team.add_rate(self, name: Str, unit: Unit = :percent, description: Str = "") -> RateId {
  @ana.send(Server.rates.add(RateDetails { name, unit, description }))
}

// It's percent for a rate that doesn't exist, so that a test can still send the request.
fn Team.unit_of(self, rate: RateId) -> Seen<Unit> {
  listed = @ana.send(Server.rates.list())
  Seen.of(listed.first_where(it => it.id == rate)?.details.unit else :percent)
}

pub fn Team.enter_official(self, rate: RateId, from: Str, value: Amount, announced: Str = "") {
  official = OfficialValue { from: date(from), value, announced: Date.parse(announced) }
  @ana.send(Server.official.enter(rate, @unit_of(rate), official, none))
}

pub fn Team.official_from(self, rate: RateId, from: Str) -> OfficialValue {
  values = @ana.send(Server.rates.one(rate)).values
  copy (values.first_where(it => it.from == date(from)) else panic("no value begins then"))
}

pub fn Team.correct_official(self, rate: RateId, from: Str, value: Amount) {
  was = @official_from(rate, from)
  change = Edit.of(was, OfficialValue { ..was, value })
  _ = @ana.send(Server.official.correct(rate, was.from, change, "An erratum."))
}

// Changes the day that a value takes effect, to an earlier or a later one.
pub fn Team.move_official(self, rate: RateId, from: Str, to: Str) {
  was = @official_from(rate, from)
  change = Edit.of(was, OfficialValue { ..was, from: date(to) })
  _ = @ana.send(Server.official.correct(rate, was.from, change, "It was put off."))
}

pub fn Team.withdraw_official(self, rate: RateId, from: Str) {
  @ana.send(Server.official.withdraw(rate, Seen.of(@official_from(rate, from)), "A mistake."))
}

pub fn Team.add_calculator(self, name: Str, description: Str = "") -> CalculatorId {
  @dev.send(Server.calculators.add(CalculatorDetails { name, description }))
}

pub fn Team.install(self, pair: Pair, from: Str, value: Amount, reason: Note? = none) {
  installation = Installation { from: date(from), in_use: :using(value) }
  @dev.send(Server.installed.record(pair, @unit_of(pair.rate), installation, reason))
}

pub fn Team.installation_from(self, pair: Pair, from: Str) -> Installation {
  installed = @dev.send(Server.reports.one(pair)).installed
  copy (installed.first_where(it => it.from == date(from)) else panic("nothing was installed then"))
}

pub fn Team.move_installation(self, pair: Pair, from: Str, to: Str) {
  was = @installation_from(pair, from)
  change = Edit.of(was, Installation { ..was, from: date(to) })
  _ = @dev.send(Server.installed.correct(pair, was.from, change, "The log says so."))
}

pub fn Team.correct_installation(
  self,
  pair: Pair,
  from: Str,
  value: Amount,
  reason: Note = "A typo.",
) {
  was = @installation_from(pair, from)
  change = Edit.of(was, Installation { ..was, in_use: :using(value) })
  _ = @dev.send(Server.installed.correct(pair, was.from, change, reason))
}

pub fn Team.withdraw_installation(self, pair: Pair, from: Str) {
  @dev.send(Server.installed.withdraw(pair, Seen.of(@installation_from(pair, from)), "A mistake."))
}

// IVA has been 16% since the start of 2026, and Invoices has used that from the first day.
pub fn Team.add_pair(self) -> Pair {
  pair = Pair { rate: @add_rate("IVA"), calculator: @add_calculator("Invoices") }
  @enter_official(pair.rate, "2026-01-01", 16)
  @install(pair, "2026-01-01", 16)
  pair
}

// The same, and then IVA rose to 17% on 1 January 2027. That was announced on the 13th, and
// Invoices caught up on the 21st.
pub fn Team.add_late_pair(self) -> Pair {
  pair = @add_pair()
  @enter_official(pair.rate, "2027-01-01", 17, announced: "2027-01-13")
  @install(pair, "2027-01-21", 17)
  pair
}

// IVA is 15% from 1 January 2027 and 16% from 1 February. Counter caught up on the 21st, so it was
// wrong for 20 days. All of that was recorded yesterday.
pub fn Team.add_counter(self) -> Pair {
  move_clock(-24h)
  pair = Pair { rate: @add_rate("IVA"), calculator: @add_calculator("Counter") }
  @enter_official(pair.rate, "2027-01-01", 15)
  @enter_official(pair.rate, "2027-02-01", 16)
  @install(pair, "2027-01-01", 15)
  @install(pair, "2027-02-21", 16)
  move_clock(24h)
  pair
}

// The UMA is $100 from 1 January 2027 and $110 from 10 February. The calculator caught up on the
// 16th. That was recorded yesterday too.
pub fn Team.add_uma(self, calculator: CalculatorId) -> Pair {
  move_clock(-24h)
  pair = Pair { rate: @add_rate("UMA", :pesos), calculator }
  @enter_official(pair.rate, "2027-01-01", 100)
  @enter_official(pair.rate, "2027-02-10", 110)
  @install(pair, "2027-01-01", 100)
  @install(pair, "2027-02-16", 110)
  move_clock(24h)
  pair
}

pub fn file_of(lines: [Text]) -> Text { "Folio,Day\n{lines.join("\n")}" }

// Returns how many cases were new.
pub fn Team.load(self, calculator: CalculatorId, lines: [Text]) -> Int {
  @dev.send(Server.loads.add(calculator, file_of(lines)))
}

pub fn Team.last_load(self, calculator: CalculatorId) -> Int {
  @dev.send(Server.loads.list(calculator)).last()?.number else panic("it has a load")
}

pub const five_cases: List<Text> = [
  "A1,2027-01-31", "A2,2027-02-01", "A3,2027-02-12", "A4,2027-02-20", "A5,2027-02-21",
]

pub data Counter { iva: Pair, uma: Pair }

// Counter had the wrong IVA on 1 to 20 February and the wrong UMA on 10 to 15, and has five cases.
pub fn Team.add_cases(self) -> Counter {
  iva = @add_counter()
  uma = @add_uma(iva.calculator)
  _ = @load(iva.calculator, five_cases)
  Counter { iva, uma }
}

// The same, and then IVA's three cases are checked and its days reviewed.
pub fn Team.add_reviewed_cases(self) -> Counter {
  counter = @add_cases()
  @check(counter.iva, "A3", :refund(120.50))
  @check(counter.iva, "A2", :charge(30))
  expect @check_rest(counter.iva, "2027-02-01") == 1
  @review(counter.iva, "2027-02-01", "2027-02-20")
  counter
}

pub fn Team.page_at(self, pair: Pair, day: Str) -> CasePage {
  @ana.send(Server.cases.in_stretch(pair, date(day), Query {}))
}

// The cases of the stretch that this day is in.
pub fn Team.cases_at(self, pair: Pair, day: Str) -> List<Text> {
  @page_at(pair, day).rows.map(case => {
    check = case.check else return "{case.folio} unchecked"
    outcome = match check.outcome {
      :no_change => "no change"
      :refund(amount) => "refund {amount}"
      :charge(amount) => "charge {amount}"
    }

    "{case.folio} {if check.has_lapsed { "lapsed " } else { "" }}{outcome}"
  })
}

pub fn Team.case(self, pair: Pair, folio: Str) -> AffectedCase {
  stretches = @ana.send(Server.reports.one(pair)).stretches
  affected = stretches.flat_map(it => @page_at(pair, "{it.first}").rows)
  copy (affected.first_where(it => it.folio == folio) else panic("that rate doesn't affect it"))
}

pub fn Team.check(self, pair: Pair, folio: Str, outcome: Outcome) {
  @ana.send(Server.checks.check(Seen.of(@case(pair, folio)), outcome))
}

// Returns how many cases that covered.
pub fn Team.check_rest(self, pair: Pair, day: Str) -> Int {
  @ana.send(
    Server.checks.check_rest(pair, Seen.of(@stretch_at(pair, day)), @page_at(pair, day).drawn)
  )
}

// Where a search shows the folio, which only one calculator has.
pub fn Team.placement(self, folio: Str) -> Placement {
  [found] = @ana.send(Server.cases.search(folio)) else panic("one calculator has it")
  Placement {
    calculator: found.calculator.id,
    folio: found.folio,
    day: found.day,
    placed_by: found.placed_by,
  }
}

pub fn Team.correct_day(self, folio: Str, day: Str) {
  seen = Seen.of(@placement(folio))
  @ana.send(Server.corrections.correct_day(seen, date(day), "The file says so."))
}

pub fn Team.cases_to_check(self) -> Int { @dev.send(Server.cases.count_to_check()) }

pub fn Team.story_of(self, pair: Pair, day: Str) -> List<Text> {
  @ana.send(Server.reviews.stretch(pair, date(day))).story.map(change => change.deed)
}

pub fn Team.stretch_at(self, pair: Pair, day: Str) -> Stretch {
  @ana.send(Server.reviews.stretch(pair, date(day))).stretch
}

pub fn Team.review(self, pair: Pair, first: Str, last: Str) {
  seen = Seen.of(@stretch_at(pair, first))
  @ana.send(Server.reviews.mark(pair, seen, date(first), date(last), "Checked."))
}

pub fn Team.take_back(self, pair: Pair, day: Str) {
  @ana.send(Server.reviews.take_back(pair, Seen.of(@stretch_at(pair, day)), "A mistake."))
}

pub fn Team.stretches(self, pair: Pair) -> List<Text> {
  @ana.send(Server.reports.one(pair)).stretches.map(stretch => {
    values =
      [stretch.installed, stretch.official].map(it => it.map(n => Unit.percent.show(n)) else "none")
    standing = match stretch.standing {
      :unreviewed => "unreviewed"
      :reviewed(_) => "reviewed"
      :reopened(_) => "reopened"
      :held(_) => "held"
    }

    "{days.show_span(stretch.first, stretch.last)}: {values.join(" for ")}, {standing}"
  })
}
