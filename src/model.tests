// The whole register, kept the slow way: a cell for each day, reopened by walking over them. It's
// written from SPEC.md and NOTES.md, and calls none of the server's code. agreement.tests plays the
// same requests on this and on the server.
import time { Date }
import ./team { date }

// Days count from 20 February 2027, so a scene starts on day 9.
pub const first_today = 9
pub const day_count = 14

pub fn date_of(day: Int) -> Date {
  date("2027-02-20").plus_days(day) else panic("that's a date")
}

// One calculator's use of one rate. Each is numbered in the order of its name.
pub data Use { rate: Int, calculator: Int }

pub const uses: List<Use> = [
  Use { rate: 0, calculator: 0 },
  Use { rate: 0, calculator: 1 },
  Use { rate: 1, calculator: 0 },
]

pub type Book = official(rate: Int) | installed(Use)

// A value of none means that a calculator stopped.
pub data Entry { day: Int, value: u8? }

pub type Person = ana | bo | dev | vera

pub data Signature { number: Int, author: Person, day: Int, note: Text }

pub type Mark =
  | unreviewed
  | held(Signature)
  | reviewed(Signature)
  | corrected(Signature)
  | taken_back(Signature)
  | given_a_case(Signature)

pub data Cell { official: u8?, installed: u8?, mark: Mark }

pub fn Cell.is_wrong(self) -> Bool {
  @official is some(due) and @installed is some(used) and due != used
}

// Days in a row whose cells are all alike.
pub data Row { at: Use, first: Int, last: Int, cell: Cell }

pub data Case { calculator: Int, folio: Int, day: Int }

// A refund is above zero, and a charge is below.
pub data Check { pesos: Int, by: Signature, has_lapsed: Bool = false }

// A case as one rate affects it.
pub data Line { at: Use, case: Case, cell: Cell, check: Check?, is_open: Bool }

pub fn Line.is_checked(self) -> Bool { @check?.has_lapsed == false }

pub type Request =
  | revise(Book, removes: Entry?, adds: Entry?)
  | review(Row, first: Int, last: Int)
  | take_back(Row)
  | load(calculator: Int, cases: List<Case>)
  | withdraw_load(number: Int)
  | check(Line, pesos: Int)
  | check_rest(Row, screen_changes: Int, screen_day: Int)
  | correct_day(Case, placed_by: Int, day: Int)

pub type Model {
  pub today: Int = first_today,
  pub readonly changes: Int,
  entries: Map<(Book, Int), Entry> = Map(),
  marks: Map<(Use, Int), Mark> = Map(),
  installed_value_set_on: Map<(Use, Int), Int> = Map(),
  changed_by: Map<(Use, Int), Int> = Map(),
  pub readonly loaded_by: Map<Case, Int> = Map(),
  pub readonly placed_by: Map<Case, Int> = Map(),
  checks: Map<(Use, Case), Check> = Map(),
}

pub fn Model.new(changes: Int) -> Model { Model { changes } }

pub fn Model.entries_in(self, book: Book) -> List<Entry> {
  List.filled_by(day_count, day => @entries.get((book, day))).filter_map(entry => entry)
}

fn Model.value_on(self, book: Book, day: Int) -> u8? {
  @entries_in(book).last_where(entry => entry.day <= day)?.value
}

pub fn Model.cell(self, at: Use, day: Int) -> Cell {
  Cell {
    official: @value_on(:official(at.rate), day),
    installed: @value_on(:installed(at), day),
    mark: @marks.get((at, day)) else :unreviewed,
  }
}

pub fn Model.rows(self) -> List<Row> {
  var rows = List<Row>()
  for at in uses {
    for day in 0..=@today {
      cell = @cell(at, day)
      if not cell.is_wrong() and cell.mark is :unreviewed { continue }
      if rows.last() is some(row) and (row.at, row.last, row.cell) == (at, day - 1, cell) {
        rows[rows.size - 1].last = day
      } else {
        rows.push(Row { at, first: day, last: day, cell })
      }
    }
  }

  rows
}

pub fn Model.unofficial_days(self, at: Use) -> Int {
  cells = List.filled_by(@today + 1, day => @cell(at, day))
  cells.count(cell => cell.installed is not none and cell.official is none)
}

// By day and then folio.
pub fn Model.lines(self, row: Row) -> List<Line> {
  cases = @loaded_by.keys()
    .filter(it => it.calculator == row.at.calculator and row.first <= it.day <= row.last)
  cases.sorted_by(it => (it.day, it.folio)).map(case => Line {
    at: row.at,
    case,
    cell: Cell { ..row.cell, mark: :unreviewed },  // A check doesn't depend on whose mark it is.
    check: @checks.get((row.at, case)),
    is_open: case.day < @today and row.cell.mark is not :reviewed(_),
  })
}

pub fn Model.all_lines(self) -> List<Line> { @rows().flat_map(row => @lines(row)) }

// The cases that one step would cover, from a screen that was drawn then.
pub fn Model.rest(self, row: Row, screen_changes: Int, screen_day: Int) -> List<Line> {
  @lines(row).filter(line => {
    line.is_open
      and not line.is_checked()
      and (line.check?.pesos else 0) == 0
      and line.case.day < screen_day
      and (@placed_by.get(line.case) else 0) <= screen_changes
      and (@changed_by.get((row.at, line.case.day)) else 0) <= screen_changes
  })
}

pub fn Model.accepts(self, person: Person, request: Request, note: Str) -> Bool {
  is_analyst = person is :ana | :bo
  match request {
    :revise(book, removes, adds) => {
      may_edit = if book is :official(_) { is_analyst } else { person is :dev }
      is_there = removes is none or @entries.get((book, removes?.day else 0)) == removes
      may_edit
        and is_there
        and removes != adds
        and (adds is none or @has_room(book, adds?.day else 0, removes?.day))
        and not (note.is_empty() and @holds_days(request))
    }
    :review(row, first, last) => is_analyst
      and @rows().has(row)
      and row.cell.mark is not :reviewed(_)
      and row.first <= first <= last <= row.last
      and last < @today
      and @lines(Row { ..row, first, last }).all(line => line.is_checked())
    :take_back(row) => is_analyst and @rows().has(row) and row.cell.mark is :reviewed(_)
    :load(_, cases) => person is :dev and cases.all(case => {
      case.day <= @today and (@loaded_by.keys() + cases).all(other => {
        other.calculator != case.calculator or other.folio != case.folio or other.day == case.day
      })
    })
    :withdraw_load(number) => is_analyst and @loaded_by.values().has(number)
    :check(line, _) => is_analyst and line.is_open and @all_lines().has(line)
    :check_rest(row, screen_changes, screen_day) =>
      is_analyst and @rows().has(row) and not @rest(row, screen_changes, screen_day).is_empty()
    :correct_day(case, placed_by, day) =>
      is_analyst and @placed_by.get(case) == placed_by and day != case.day and day <= @today
  }
}

fn Model.holds_days(self, request: Request) -> Bool {
  var after = copy self
  after.apply(:dev, request, "")
  uses.any(at => List.filled_by(day_count, day => day).any(day => {
    @cell(at, day).mark is :unreviewed and after.cell(at, day).mark is :held(_)
  }))
}

fn Model.has_room(self, book: Book, day: Int, freed: Int?) -> Bool {
  (day == freed or not @entries.has((book, day))) and (book is :official(_) or day <= @today)
}

pub fn Model.apply(edit self, author: Person, request: Request, note: Str) {
  if request is :load(_, cases) and cases.all(case => @loaded_by.has(case)) { return }

  @changes += 1
  signature = Signature { number: @changes, author, day: @today, note }
  match request {
    :revise(book, removes, adds) => {
      before = copy self
      if removes is some(entry) { _ = @entries.swap_remove((book, entry.day)) }
      if adds is some(entry) { @entries[(book, entry.day)] = entry }
      @reopen_changed_days(before, signature)
      if book is :installed(at) { @hold_changed_days(before, at, signature) }
      @lapse_checks(before, signature)
    }
    :review(row, first, last) => for day in first..=last {
      @marks[(row.at, day)] = :reviewed(signature)
    }
    :take_back(row) => for day in row.first..=row.last {
      @marks[(row.at, day)] = :taken_back(signature)
    }
    :load(calculator, cases) => for case in cases {
      if @loaded_by.has(case) { continue }
      @loaded_by[case] = signature.number
      @placed_by[case] = signature.number
      for at in uses {
        if at.calculator == calculator and @cell(at, case.day).mark is :reviewed(_) {
          @marks[(at, case.day)] = :given_a_case(signature)
        }
      }
    }
    :withdraw_load(number) => {
      @loaded_by.retain((_, load) => load != number)
      kept = @loaded_by.keys()
      @placed_by.retain((case, _) => kept.has(case))
      @checks.retain(((_, case), _) => kept.has(case))
    }
    :check(line, pesos) => @checks[(line.at, line.case)] = Check { pesos, by: signature }
    :check_rest(row, screen_changes, screen_day) => for line in @rest(
      row, screen_changes, screen_day,
    ) {
      @checks[(line.at, line.case)] = Check { pesos: 0, by: signature }
    }
    :correct_day(case, _, day) => @correct_day(case, Case { ..case, day }, signature)
  }
}

pub fn Model.checks_of(self, case: Case) -> List<Check> {
  uses.filter_map(at => @checks.get((at, case)))
}

fn Model.correct_day(edit self, was: Case, now: Case, signature: Signature) {
  @loaded_by[now] = @loaded_by.swap_remove(was) else panic("it was loaded")
  _ = @placed_by.swap_remove(was)
  @placed_by[now] = signature.number
  for at in uses {
    if at.calculator != was.calculator { continue }

    (left, reached) = (@cell(at, was.day), @cell(at, now.day))
    if @checks.swap_remove((at, was)) is some(check)
        and not check.has_lapsed
        and (left.official, left.installed) == (reached.official, reached.installed)
        and @rows().any(row => row.at == at and row.first <= now.day <= row.last) {
      has_lapsed = (@changed_by.get((at, now.day)) else 0) > check.by.number
      @checks[(at, now)] = Check { ..check, has_lapsed }
      if has_lapsed and reached.mark is :unreviewed { @marks[(at, now.day)] = :held(signature) }
    }

    if reached.mark is :reviewed(_) and @checks.get((at, now))?.has_lapsed != false {
      @marks[(at, now.day)] = :given_a_case(signature)
    }
  }
}

fn Model.reopen_changed_days(edit self, before: Model, signature: Signature) {
  for at in uses {
    for day in 0..day_count {
      cell = @cell(at, day)
      if cell != before.cell(at, day) and cell.mark is :reviewed(_) | :corrected(_) {
        @marks[(at, day)] = :corrected(signature)
      }
    }
  }
}

fn Model.hold_changed_days(edit self, before: Model, at: Use, signature: Signature) {
  for day in 0..day_count {
    was = before.cell(at, day)
    if @cell(at, day).installed == was.installed { continue }

    is_excepted = @installed_value_set_on.get((at, day)) == @today
    if was.is_wrong() and was.mark is :unreviewed and day < @today and not is_excepted {
      @marks[(at, day)] = :held(signature)
    }

    @installed_value_set_on[(at, day)] = @today
  }
}

fn Model.lapse_checks(edit self, before: Model, signature: Signature) {
  for at in uses {
    for day in 0..day_count {
      (was, now) = (before.cell(at, day), @cell(at, day))
      if (was.official, was.installed) == (now.official, now.installed) { continue }

      @changed_by[(at, day)] = signature.number
      for key, check in before.checks {
        if key.0 != at or key.1.day != day { continue }
        @checks[key] = Check { ..check, has_lapsed: true }
        if was.mark is :unreviewed { @marks[(at, day)] = :held(signature) }
      }
    }
  }
}
