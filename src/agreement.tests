// Random people send random requests to the server, some of them from screens that are behind. It
// has to accept just those that model.tests does, and then show what the model shows.
import calls { Edit, Seen }
import random
import random { Rng }
import extra/data_table { Query }
import server/scenarios
import server/scenarios { TestClient, kill, start, wait }
import ../share/amounts { Amount, Pesos }
import ./cases { AffectedCase, Drawn, ShownCheck }
import ./corrections { Placement }
import ./installed { Installation }
import ./main { play }
import ./model
import ./model { Book, Case, Entry, Line, Model, Person, Request, Row, Use, date_of }
import ./official { OfficialValue }
import ./people { invited }
import ./previews { CorrectionEffect, Effect, LoadEffect, NewValue, Proposal }
import ./reading { journal_entries, sheet_lines }
import ./reports { Stretch }
import ./state { CalculatorId, Note, Outcome, Pair, RateId, Tally }
import ./team { Team, file_of }
import ./checks
import ./loads
import ./reviews

test "the server agrees with a register that's kept a day at a time" (seed: u64) with scenarios {
  set_time_limit(3m)
  play(() => play_steps(seed, 80, has_cases: false))
}

test "it agrees when cases are loaded and checked too" (seed: u64) with scenarios {
  set_time_limit(3m)
  play(() => play_steps(seed, 120, has_cases: true))
}

test "it agrees when cases' days are corrected too" (seed: u64) with scenarios {
  set_time_limit(3m)
  play(() => play_steps(seed, 160, has_cases: true, has_corrections: true))
}

fn play_steps(seed: u64, step_count: Int, has_cases: Bool = false, has_corrections: Bool = false) {
  var office = Office()
  changes_so_far = office.clients.size + office.rates.size + office.calculators.size
  var rng = random.new(seed), register = Model(changes_so_far)
  var behind = copy register
  for step in 0..step_count {
    if rng.chance(0.05) and register.today < model.day_count - 1 {
      wait(24h)
      register.today += 1
    }

    if rng.chance(0.03) {
      kill()
      start([])
    }

    if rng.chance(0.2) { behind = copy register }
    shown = if rng.chance(0.2) { copy behind } else { copy register }
    request = if has_corrections
        and rng.chance(0.3)
        and draw_correction(edit rng, shown) is some(it) {
      it
    } else if has_cases and rng.chance(0.5) {
      draw_case_request(edit rng, shown)
    } else {
      draw_request(edit rng, shown)
    }

    (person, note) = (draw_person(edit rng, request), draw_note(edit rng, request, step))
    (before, promised) = (copy register, office.preview(request))
    is_accepted = register.accepts(person, request, note)
    promised_load = if is_accepted { office.preview_load(request) } else { none }
    promised_correction = office.preview_correction(request)
    expect office.accepts(person, request, note) == is_accepted

    if is_accepted { register.apply(person, request, note) }
    if is_accepted and request is :revise(_, _, _) { expect promised == effect(before, register) }
    if promised_load is some(load) {
      expect load.new_cases == register.loaded_by.size - before.loaded_by.size
      expect load.reopened == effect(before, register).reopened
    }

    if is_accepted and request is :correct_day(case, _, day) {
      carried = register.checks_of(Case { ..case, day })
      expect promised_correction == CorrectionEffect {
        removed: before.checks_of(case).size - carried.size,
        lapsed: carried.count(check => check.has_lapsed),
        reopened: effect(before, register).reopened,
        held: effect(before, register).held,
      }
    }

    office.expect_to_show(register)
    if has_cases { office.expect_to_show_cases(register) }
  }
}

// ## Drawing requests

// `shown` is what's on the person's screen.
fn draw_request(edit rng: Rng, shown: Model) -> Request {
  if rng.chance(0.5) and rng.choice(shown.rows()) is some(row) {
    if rng.chance(if row.cell.mark is :reviewed(_) { 0.6 } else { 0.05 }) { return :take_back(row) }
    if rng.chance(0.1) {
      return :review(row, rng.below(model.day_count), rng.below(model.day_count))
    }

    first = if rng.chance(0.6) { row.first } else { rng.between(row.first, row.last) }
    return :review(row, first, rng.between(first, row.last))
  }

  at = model.uses[rng.below(model.uses.size)]
  book: Book = if rng.chance(0.5) { :official(at.rate) } else { :installed(at) }
  removes = if rng.chance(0.5) { rng.choice(shown.entries_in(book)) } else { none }
  if removes is not none and rng.chance(0.3) { return :revise(book, removes, none) }

  day = if removes is some(entry) and rng.chance(0.5) {
    entry.day
  } else {
    rng.below(model.day_count)
  }

  value: u8? = if book is :installed(_) and rng.chance(0.1) { none } else { u8(rng.below(3)) }
  :revise(book, removes, Entry { day, value })
}

fn draw_case_request(edit rng: Rng, shown: Model) -> Request {
  if rng.chance(0.05) and rng.choice(shown.loaded_by.values()) is some(number) {
    return :withdraw_load(number)
  }

  if rng.chance(0.35) and rng.choice(shown.all_lines()) is some(line) {
    return :check(line, rng.between(-2, 2))
  }

  if rng.chance(0.5) and rng.choice(shown.rows()) is some(row) {
    return :check_rest(row, shown.changes, shown.today)
  }

  // A folio usually has a day of its own, so most repeats are fair.
  calculator = rng.below(2)
  cases = List.filled_by(rng.below(5), _ => {
    folio = rng.below(60)
    day = if rng.chance(0.05) { rng.below(model.day_count) } else { folio % 11 }
    Case { calculator, folio, day }
  })

  :load(calculator, cases)
}

// It's often of a checked case, and to a day nearby, so that checks get carried.
fn draw_correction(edit rng: Rng, shown: Model) -> Request? {
  cases = shown.placed_by.keys()
  checked = cases.filter(it => not shown.checks_of(it).is_empty())
  case = try rng.choice(if checked.is_empty() or rng.chance(0.4) { cases } else { checked })
  day = if rng.chance(0.6) {
    max(case.day + rng.between(-2, 2), 0)
  } else {
    rng.below(model.day_count)
  }

  :correct_day(case, try shown.placed_by.get(case), day)
}

// It's usually someone whose job it is.
fn draw_person(edit rng: Rng, request: Request) -> Person {
  if rng.chance(0.1) { return Person.all[rng.below(Person.all.size)] }
  if request is :revise(:installed(_), _, _) | :load(_, _) {
    :dev
  } else if rng.chance(0.5) {
    :ana
  } else {
    :bo
  }
}

// A load has no note, and a new value may have none.
fn draw_note(edit rng: Rng, request: Request, step: Int) -> Text {
  match request {
    :load(_, _) => ""
    :revise(_, none, _) if rng.chance(0.5) => ""
    else => "Step {step}"
  }
}

// ## The server's side

data Office {
  clients: List<TestClient>,
  rates: List<RateId>,
  calculators: List<CalculatorId>,
  times: Map<Int, Moment> = Map(),  // of the changes, by their numbers
}

fn Office.new() -> Office {
  team = Team()
  Office {
    rates: [team.add_rate("Rate 0"), team.add_rate("Rate 1")],
    calculators: [team.add_calculator("Calculator 0"), team.add_calculator("Calculator 1")],
    clients: [team.ana, invited("bo", :analyst).0, team.dev, invited("vera").0],
  }
}

fn Office.client(self, person: Person) -> TestClient { @clients[Int(person)] }

fn Office.pair(self, at: Use) -> Pair {
  Pair { rate: @rates[at.rate], calculator: @calculators[at.calculator] }
}

// A refusal has to be one that explains itself, and not a broken rule or a panic.
fn Office.accepts(self, person: Person, request: Request, note: Text) -> Bool {
  client = @client(person)
  reply = match request {
    :revise(:official(rate), removes, adds) =>
      revise_official(client, @rates[rate], removes, adds, note)
    :revise(:installed(at), removes, adds) =>
      revise_installed(client, @pair(at), removes, adds, note)
    :review(row, first, last) => client.post_call(
      Server.reviews.mark(@pair(row.at), Seen.of(stretch(row)), date_of(first), date_of(last), note)
    )
    :take_back(row) =>
      client.post_call(Server.reviews.take_back(@pair(row.at), Seen.of(stretch(row)), note))
    :load(calculator, cases) =>
      client.post_call(Server.loads.add(@calculators[calculator], file(cases)))
    :withdraw_load(number) => client.post_call(Server.loads.withdraw(number, note))
    :check(line, pesos) =>
      client.post_call(Server.checks.check(Seen.of(@affected(line)), outcome(pesos)))
    :check_rest(row, change, day) => client.post_call(
      Server.checks.check_rest(@pair(row.at), Seen.of(stretch(row)), Drawn {
        change,
        on: date_of(day),
      })
    )
    :correct_day(case, placed_by, day) => client.post_call(
      Server.corrections.correct_day(Seen.of(@placement(case, placed_by)), date_of(day), note)
    )
  }

  expect reply.status() is 200 | 400 | 403 | 409
  reply.status() == 200
}

fn revise_official(
  client: TestClient,
  rate: RateId,
  removes: Entry?,
  adds: Entry?,
  note: Text,
) -> scenarios.Reply {
  match (removes.map(official_value), adds.map(official_value)) {
    (none, some(now)) =>
      client.post_call(Server.official.enter(rate, Seen.of(:percent), now, Note.of(note)))
    (some(was), some(now)) =>
      client.post_call(Server.official.correct(rate, was.from, Edit.of(was, now), note))
    (some(was), none) => client.post_call(Server.official.withdraw(rate, Seen.of(was), note))
    (none, none) => panic("a revision does something")
  }
}

fn revise_installed(
  client: TestClient,
  pair: Pair,
  removes: Entry?,
  adds: Entry?,
  note: Text,
) -> scenarios.Reply {
  match (removes.map(installation), adds.map(installation)) {
    (none, some(now)) =>
      client.post_call(Server.installed.record(pair, Seen.of(:percent), now, Note.of(note)))
    (some(was), some(now)) =>
      client.post_call(Server.installed.correct(pair, was.from, Edit.of(was, now), note))
    (some(was), none) => client.post_call(Server.installed.withdraw(pair, Seen.of(was), note))
    (none, none) => panic("a revision does something")
  }
}

fn Office.preview(self, request: Request) -> Effect? {
  :revise(book, removes, adds) = request else return none
  proposal = Proposal {
    removes: removes.map(entry => date_of(entry.day)),
    adds: adds.map(entry => NewValue { from: date_of(entry.day), value: amount(entry.value) }),
  }

  match book {
    :official(rate) => @client(:vera).send(Server.previews.official(@rates[rate], proposal))
    :installed(at) => @client(:vera).send(Server.previews.installed(@pair(at), proposal))
  }
}

fn Office.preview_load(self, request: Request) -> LoadEffect? {
  :load(calculator, cases) = request else return none
  @client(:vera).send(Server.previews.load(@calculators[calculator], file(cases)))
}

fn Office.preview_correction(self, request: Request) -> CorrectionEffect? {
  :correct_day(case, placed_by, day) = request else return none
  @client(:vera).send(Server.previews.correction(@placement(case, placed_by), some(date_of(day))))
}

fn Office.expect_to_show_cases(edit self, register: Model) {
  (reader, lines) = (@client(:vera), register.all_lines())
  latest = journal_entries(reader)[0]
  expect latest.number == register.changes
  @times[latest.number] = latest.at

  // Whatever the rules for holding days are, each check that anyone has made is on some list.
  expect lines.count(line => line.check is not none)
    == register.placed_by.keys().sum(case => register.checks_of(case).size)

  expect reader.send(Server.cases.count_to_check()) == lines.count(line => not line.is_checked())
  for row in register.rows() {
    page = reader.send(Server.cases.in_stretch(@pair(row.at), date_of(row.last), Query {
      page_size: 100,
    }))

    expect page.rows == register.lines(row).map(line => @affected(line))
    expect page.tally == tally(register.lines(row))
    expect page.remaining == register.rest(row, register.changes, register.today).size
    expect page.left_out == register.lines(row).count(line => {
      line.is_open and line.check is some(check) and check.has_lapsed and check.pesos != 0
    })
  }

  expect sheet_lines(reader, "cases")[1..] == lines.map(case_line)
}

fn Office.expect_to_show(self, register: Model) {
  (reader, rows) = (@client(:vera), register.rows())
  reports = reader.send(Server.reports.list(none, none))
  expect reports.flat_map(report => report.stretches.map(it => (report.pair, it)))
    == rows.map(row => (@pair(row.at), stretch(row)))

  for at in model.uses {
    report = reports.first_where(it => it.pair == @pair(at))
    expect (report?.installed else []) == register.entries_in(:installed(at)).map(installation)
    expect (report?.unofficial_days else 0) == register.unofficial_days(at)
    if report is some(found) {
      expect found.official == register.entries_in(:official(at.rate)).map(official_value)
    }
  }

  expect sheet_lines(reader, "stretches")[1..] == rows.map(sheet_line)
}

// ## The model's answers, in the server's terms

fn amount(value: u8?) -> Amount? { value.map(it => Amount.units(Int(it) * 1_000_000)) }

fn official_value(entry: Entry) -> OfficialValue {
  OfficialValue { from: date_of(entry.day), value: amount(entry.value) else panic("it has one") }
}

fn installation(entry: Entry) -> Installation {
  Installation {
    from: date_of(entry.day),
    in_use: if amount(entry.value) is some(it) { :using(it) } else { :stopped },
  }
}

fn folio(case: Case) -> Text { "F{case.folio.zero_pad(2)}" }

fn file(cases: [Case]) -> Text {
  file_of(cases.map(case => "{folio(case)},{date_of(case.day)}"))
}

fn outcome(pesos: Int) -> Outcome {
  if pesos == 0 { return :no_change }
  if pesos > 0 { :refund(Pesos.units(pesos * 100)) } else { :charge(Pesos.units(-pesos * 100)) }
}

fn Office.placement(self, case: Case, placed_by: Int) -> Placement {
  Placement {
    calculator: @calculators[case.calculator],
    folio: folio(case),
    day: date_of(case.day),
    placed_by,
  }
}

fn Office.affected(self, line: Line) -> AffectedCase {
  AffectedCase {
    pair: @pair(line.at),
    folio: folio(line.case),
    day: date_of(line.case.day),
    official: amount(line.cell.official),
    installed: amount(line.cell.installed),
    check: line.check.map(check => ShownCheck {
      outcome: outcome(check.pesos),
      has_lapsed: check.has_lapsed,
      author: check.by.author.name,
      at: @times.get(check.by.number) else panic("that change was seen"),
    }),
    may_be_checked: line.is_open,
  }
}

fn tally(lines: [Line]) -> Tally {
  cents = lines.filter(line => line.is_checked()).map(line => (line.check?.pesos else 0) * 100)
  Tally {
    cases: lines.size,
    checked: cents.size,
    to_refund: cents.sum(it => max(it, 0)),
    to_charge: cents.sum(it => max(-it, 0)),
  }
}

fn case_line(line: Line) -> Text {
  Line { at, case, cell, .. } = line
  values = [cell.installed, cell.official].map(value => value.map(it => "{it}") else "").join(",")
  start = "{folio(case)},Calculator {at.calculator},{date_of(case.day)},Rate {at.rate},{values}"
  check = line.check else return "{start},unchecked,,,"
  verdict = if check.has_lapsed {
    "lapsed,"
  } else if check.pesos == 0 {
    "no change,"
  } else {
    "{if check.pesos > 0 { "refund" } else { "charge" }},{check.pesos.abs()}.00"
  }

  "{start},{verdict},{check.by.author.name},{date_of(check.by.day)}"
}

fn stretch(row: Row) -> Stretch {
  Stretch {
    first: date_of(row.first),
    last: date_of(row.last),
    official: amount(row.cell.official),
    installed: amount(row.cell.installed),
    is_wrong: row.cell.is_wrong(),
    standing: match row.cell.mark {
      :unreviewed => :unreviewed
      :held(by) => :held(by.number)
      :reviewed(by) => :reviewed(by.number)
      :corrected(by) | :taken_back(by) | :given_a_case(by) => :reopened(by.number)
    },
  }
}

fn sheet_line(row: Row) -> Text {
  Row { at, first, last, cell } = row
  values = [cell.installed, cell.official].map(value => value.map(it => "{it}") else "").join(",")
  status = match cell.mark {
    :unreviewed => "to review,,,"
    :held(by) => "to review,{by.author.name},{date_of(by.day)},{by.note}"
    :reviewed(by) => "reviewed,{by.author.name},{date_of(by.day)},{by.note}"
    :corrected(by) | :taken_back(by) | :given_a_case(by) =>
      "reopened,{by.author.name},{date_of(by.day)},{by.note}"
  }

  days = "{date_of(first)},{date_of(last)},{last - first + 1}"
  "Rate {at.rate},Calculator {at.calculator},{days},{values},percent,{if cell.is_wrong() { "yes" } else { "no" }},{status}"
}

fn effect(before: Model, after: Model) -> Effect {
  var total = Effect {}
  for at in model.uses {
    for day in 0..=before.today {
      (was, now) = (before.cell(at, day), after.cell(at, day))
      if now.is_wrong() and not was.is_wrong() { total.become_wrong += 1 }
      if was.is_wrong() and not now.is_wrong() and now.mark is not :held(_) {
        total.become_right += 1
      }

      if was.mark is not :held(_) and now.mark is :held(_) { total.held += 1 }
      if was.mark is :reviewed(_) and now.mark is :corrected(_) | :given_a_case(_) {
        total.reopened += 1
      }
    }
  }

  total
}
