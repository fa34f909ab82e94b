// Reads the file of a calculator's cases that a developer loads.
import calls
import csv
import time { Date }
import unicode
import ../share/days
import ../share/days { EntryDate }
import ../share/direction
import ./names
import ./state { CalculatorId, CaseKey, Folio, FolioKey }

const max_lines = 10_000

pub data NewCase { folio: Folio, folio_key: FolioKey, day: EntryDate }

pub fn NewCase.key_in(self, calculator: CalculatorId) -> CaseKey {
  (calculator, @day.day_number(), @folio_key)
}

// `State.rules` asks this of a new case.
pub spec fn NewCase.may_be_saved(self, today: Date) -> Bool {
  @day <= today and not direction.has_control(@folio)
}

// Returns the cases that aren't known yet, each just once, or refuses the file at its first bad
// line. `saved_day` gives the day of a folio that the calculator already has.
pub fn new_cases(text: Str, today: Date, saved_day: fn(Str) -> Date?) -> List<NewCase> {
  claim if succeeds {
    every case in result { case.may_be_saved(today) }
  }

  var reader = csv.reader(text, ',')
  reader.max_cells = 100  // so that a line of commas can't use up the memory
  is_folio_first = read_headings(edit reader)

  var found = List<NewCase>(), days_in_file = Map<Text, Date>(), line_count = 0
  while read_line(edit reader) {
    invariant every case in found { case.may_be_saved(today) }

    line_count += 1
    if line_count > max_lines {
      fail refusal(reader.line, "A file can have up to {max_lines.with_commas()} lines of cases.")
    }

    case = read_case(reader, is_folio_first, today)
    saved_on = saved_day(case.folio_key)
    if saved_on is none and direction.has_control(case.folio) {
      fail refusal(reader.line, "The folio has an invisible character.")
    }

    known_day = days_in_file.get(case.folio_key) else saved_on
    if known_day is some(day) {
      if day == case.day { continue }
      fail refusal(
        reader.line,
        "Folio {direction.isolated(case.folio)} is already on {days.show(day)}.",
      )
    }

    days_in_file[case.folio_key] = case.day
    found.push(case)
  }

  found
}

// Returns whether the folios are in the first column.
fn read_headings(edit reader: csv.Reader) -> Bool {
  _ = read_line(edit reader)
  match reader.row.map(cell => unicode.name_key(cell)) {
    ["folio", "day"] => true
    ["day", "folio"] => false
    else => fail refusal(reader.line, "The headings have to be Folio and Day.")
  }
}

fn read_line(edit reader: csv.Reader) -> Bool {
  reader.next() catch e {
    fail refusal(e.line, "This isn't valid CSV. Look at its quotes.")
  }
}

fn read_case(reader: csv.Reader, is_folio_first: Bool, today: Date) -> NewCase {
  claim if succeeds { result.day <= today }

  line = reader.line
  [left, right] = reader.row else fail refusal(line, "It needs just a folio and a day.")
  (typed_folio, typed_day) = if is_folio_first { (left, right) } else { (right, left) }

  // A browser puts this in place of any bytes that it can't read, so two folios could become one.
  if typed_folio.contains("\u{fffd}") { fail refusal(line, "Save the file as CSV in UTF-8.") }

  typed = (Folio.of(Text(unicode.trim(typed_folio))), FolioKey.of(names.reading_key(typed_folio)))
  (some(folio), some(folio_key)) = typed else fail refusal(line, "A folio has 1 to 40 characters.")
  day = read_day(typed_day)
    else fail refusal(line, "The day has to be a date from 1970 on, written as 2027-02-12.")
  if day > today { fail refusal(line, "{days.show(day)} hasn't come.") }

  NewCase { folio, folio_key, day }
}

fn read_day(cell: Str) -> EntryDate? { EntryDate.of(try Date.parse(unicode.trim(cell))) }

fn refusal(line: Int, why: Str) -> calls.CallError { calls.invalid("Line {line}: {why}") }
