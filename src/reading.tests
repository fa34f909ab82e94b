// How the scenes find a screen, and read a figure, a spreadsheet or the journal.
import test_tabs { BrowserTab, css }
import server/scenarios { TestClient }
import ./journal { ListedChange }
import ./state { CalculatorId, Pair, RateId }

pub fn pair_address(pair: Pair) -> Text { "/rates/{pair.rate}/{pair.calculator}" }

// Any day of a stretch leads to it.
pub fn stretch_address(pair: Pair, day: Str) -> Text {
  "/stretches/{pair.rate}/{pair.calculator}/{day}"
}

// All that the screen's figure with this label says, such as "20 in 1 stretch".
pub fn figure(tab: BrowserTab, label: Str) -> Text {
  [found] = tab.texts(css(".stats div")).filter(it => it.starts_with("{label} "))
    else panic("just one figure has that label")
  Text(found[label.size + 1..])
}

// The lines of "cases" or "stretches", without their quotes. The first has the headings.
pub fn sheet_lines(reader: TestClient, name: Str) -> List<Text> {
  reader.get("/{name}.csv").body.replace("\"", "").lines().map(line => Text(line.trim()))
}

// The journal's first page, newest first.
pub fn journal_entries(
  reader: TestClient,
  rate: RateId? = none,
  calculator: CalculatorId? = none,
) -> List<ListedChange> {
  reader.send(Server.journal.list(rate, calculator, none)).changes
}

// An entry on one line, as in "ana reviewed 1 – 20 Feb 2027: Checked."
pub fn entry_line(entry: ListedChange) -> Text {
  "{entry.author} {entry.deed}{if entry.note.is_empty() { "" } else { ": {entry.note}" }}"
}
