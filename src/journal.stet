// The record of who changed what, and when. Its entries number the changes.
import server/backend { Tx, User }
import ./account
import ./deeds
import ./history { ChangeNumber }
import ./labels
import ./labels { CalculatorLabel, RateLabel }
import ./state { CalculatorId, Change, Event, Pair, RateId, State, Subject }

pub fn record(
  edit db: State,
  tx: Tx,
  event: Event,
  rate: RateId? = none,
  calculator: CalculatorId? = none,
  note: Str = "",
) {
  change = Change { at: tx.now, author_id: tx.user_id, event, rate, calculator, note }
  db.journal.insert(db.next_change(), change)
}

// The change that began with `before` has this entry. `State.rules` ties that to the rows.
pub spec fn has_recorded(
  db: State,
  before: State,
  subject: Subject,
  event: Event,
  note: Str,
) -> Bool {
  db.journal.row(before.next_change()) is some(entry)
    and entry.subject() == subject
    and entry.event == event
    and entry.note == note
}

pub data ListedChange {
  key number: ChangeNumber,
  at: Moment,
  author: Text,
  deed: Text,
  rate: RateLabel?,
  calculator: CalculatorLabel?,
  note: Text,
}

// It has the author, the time and the note of the entry with its number.
pub spec fn ListedChange.tells_of(self, db: State) -> Bool {
  db.journal.row(@number) is some(entry)
    and @author == (db.names.row(entry.author_id) else "")
    and @at == entry.at
    and @note == entry.note
}

// `next` is what to pass as `before` for the following page, if there is one.
pub data JournalPage { changes: List<ListedChange>, next: Text? }

const page_size = 40

// Gives the newest changes first, or just those about a rate or a calculator.
export query list(
  _user: User,
  db: State,
  rate: RateId?,
  calculator: CalculatorId?,
  before: Text?,
) -> JournalPage {
  page = db.journal.all().reversed().page(before else "", page_size, (number, change) => {
    is_wanted = (rate is none or change.rate == rate)
      and (calculator is none or change.calculator == calculator)
    if is_wanted { listed(db, number, change) } else { none }
  })

  JournalPage { changes: page.items, next: page.next }
}

// The changes to this pair or its rate that pass a test, newest first.
pub fn about(
  db: State,
  pair: Pair,
  is_wanted: pure fn(ChangeNumber, Change) -> Bool,
) -> List<ListedChange> {
  claim every found in result {
    found.tells_of(db) and db.journal.row(found.number) is some(entry) and entry.bears_on(pair)
  }

  claim every number: ChangeNumber {
    if db.journal.row(number) is some(entry) and entry.bears_on(pair) and is_wanted(number, entry) {
      any found in result { found.number == number }
    }
  }

  var found = List<ListedChange>()
  for row in db.journal.all_with_key(it => it.rate, pair.rate).reversed() {
    (number, change) = (row.key(), row.value())
    is_about_it = change.calculator is none or change.calculator == pair.calculator
    if is_about_it and is_wanted(number, change) { found.push(listed(db, number, change)) }
  }

  found
}

pub fn listed(db: State, number: ChangeNumber, change: Change) -> ListedChange {
  rate = change.rate.map(id => labels.rate(db, id))
  ListedChange {
    number,
    at: change.at,
    author: account.name_of(db, change.author_id),
    deed: deeds.describe(change.event, rate?.unit else :number),
    rate,
    calculator: change.calculator.map(id => labels.calculator(db, id)),
    note: change.note,
  }
}
