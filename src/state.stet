// What the server saves. rules.stet says how that may change.
part casework
part holds
part marking
part promises
part rules
part rules/cases, rules/corrected_day, rules/entries, rules/marks, rules/permissions, rules/values
part soundness

import time { Date, DayNumber }
import unicode
import server/members
import server/saved_state
import server/saved_state { Tx }
import server/store
import ../share/amounts { Pesos, Unit }
import ../share/direction
import ./comparison { Comparison, first_day, Standing }
import ./history
import ./history { ChangeNumber, History, Revision }
import ./names { reading_key }
import ./office
import ./roles { Role }
import ./timeline
import ./timeline { Day, Timeline }

pub type RateId = distinct Text
pub type CalculatorId = distinct Text

// A form shows the message that follows each `where`.
pub type UserName = Text
  where not it.is_blank() and it.char_count() <= 100, "Enter a name of up to 100 characters."

pub type Name = Text
  where not it.is_blank() and it.char_count() <= 80, "Enter a name of up to 80 characters."

pub type Description = Text where it.char_count() <= 500, "Keep this to 500 characters."

pub type Note = Text
  where not it.is_blank() and it.char_count() <= 1_000,
    "Say a few words, in up to 1,000 characters."

// A rate or a limit that calculators use, such as the general rate of IVA.
pub data Rate { name: Name, unit: Unit, description: Description }

pub data RateIndexes { name: store.Index<Text> }

pub RateIndexes is store.Indexes<RateId, Rate> {
  fn add_keys(edit self, _id: RateId, rate: Rate) { @name.add_unique(unicode.name_key(rate.name)) }
}

// A system that uses rates, such as the one that works out surcharges.
pub data Calculator { name: Name, description: Description }

pub data CalculatorIndexes { name: store.Index<Text> }

pub CalculatorIndexes is store.Indexes<CalculatorId, Calculator> {
  fn add_keys(edit self, _id: CalculatorId, calculator: Calculator) {
    @name.add_unique(unicode.name_key(calculator.name))
  }
}

// One calculator's use of one rate.
pub data Pair { rate: RateId, calculator: CalculatorId }

pub fn Pair.of(ids: (RateId, CalculatorId)) -> Pair { Pair { rate: ids.0, calculator: ids.1 } }

pub fn Pair.ids(self) -> (RateId, CalculatorId) { (@rate, @calculator) }

pub type AccountStep = invited | invitation_withdrawn | role_changed(was: Role) | disabled | enabled

// What an admin did to someone's account. It has its own copy of their name, which is erased if
// their invitation is withdrawn. Everyone reads the journal, so it has no email address.
pub data AccountChange { id: Text, name: Text, role: Role, step: AccountStep }

// `was` is none for a rate or a calculator that's new.
pub type Event =
  | rate(was: Rate?, now: Rate)
  | calculator(was: Calculator?, now: Calculator)
  | official(Revision)
  | installed(Revision)
  | reviewed(first: Date, last: Date)
  | taken_back(first: Date, last: Date)
  | account(AccountChange)
  | loaded(Load)
  | load_withdrawn(number: ChangeNumber, load: Load)
  | checked(folio: Folio, day: Date, outcome: Outcome)
  | checked_rest(count: Int, first: Date, last: Date)
  | day_corrected(folio: Folio, was: Date, now: Date)

// It puts a case on a day, which may reopen or hold that day in any of the calculator's rates.
pub fn Event.places_cases(self) -> Bool { self is :loaded(_) | :day_corrected(_, _, _) }

// An entry in the journal. `note` is the author's reason.
pub data Change {
  at: Moment,
  author_id: Text,
  event: Event,
  rate: RateId?,
  calculator: CalculatorId?,
  note: Text,
}

// A row of the register, by its table and its key, a calculator's cases, a pair's checks of
// them, or someone's account.
pub type Subject =
  | rate(RateId)
  | calculator(CalculatorId)
  | official(RateId)
  | installed(Pair)
  | marks(Pair)
  | cases(CalculatorId)
  | checks(Pair)
  | account(Text)

// The row that the entry is about. It's none if the entry's ids don't suit its event.
pub fn Change.subject(self) -> Subject? {
  match (@event, @rate, @calculator) {
    (:rate(_, _), some(rate), none) => :rate(rate)
    (:calculator(_, _), none, some(calculator)) => :calculator(calculator)
    (:official(_), some(rate), none) => :official(rate)
    (:installed(_), some(rate), some(calculator)) => :installed(Pair { rate, calculator })
    (:reviewed(_, _) | :taken_back(_, _), some(rate), some(calculator)) =>
      :marks(Pair { rate, calculator })
    (:loaded(_) | :load_withdrawn(_, _) | :day_corrected(_, _, _), none, some(calculator)) =>
      :cases(calculator)
    (:checked(_, _, _) | :checked_rest(_, _, _), some(rate), some(calculator)) =>
      :checks(Pair { rate, calculator })
    (:account(change), none, none) => :account(change.id)
    else => none
  }
}

// The entry is about this pair, or about its rate in every calculator.
pub spec fn Change.bears_on(self, pair: Pair) -> Bool {
  @rate == pair.rate and (@calculator is none or @calculator == pair.calculator)
}

pub data ChangeIndexes { rate: store.Index<RateId>, loads: store.Index<CalculatorId> }

pub ChangeIndexes is store.Indexes<ChangeNumber, Change> {
  fn add_keys(edit self, _number: ChangeNumber, change: Change) {
    if change.rate is some(id) { @rate.add(id) }
    if change.event is :loaded(_) and change.calculator is some(id) { @loads.add(id) }
  }
}

// Everyone who has been invited may read all of these rows, so none of them is private.
pub type State {
  // By user id. Show these to others, and not email addresses.
  pub names: store.Table<Text, UserName> = store.Table(),
  pub rates: store.Table<RateId, Rate, store.InMemory, RateIndexes> = store.Table(),
  pub calculators: store.Table<CalculatorId, Calculator, store.InMemory, CalculatorIndexes> =
    store.Table(),
  pub official: store.Table<RateId, History> = store.Table(),
  pub installed: store.Table<(RateId, CalculatorId), History> = store.Table(),
  pub marks: store.Table<(RateId, CalculatorId), Timeline<Standing>> = store.Table(),
  pub cases: store.Table<CaseKey, Case, store.InMemory, CaseIndexes> = store.Table(),
  pub checks: store.Table<CheckKey, Check, store.InMemory, CheckIndexes> = store.Table(),
  pub journal: store.Table<ChangeNumber, Change, store.InMemory, ChangeIndexes> = store.Table(),
}

pub State is store.Tables

// The number that the change which is being made will have in the journal.
pub fn State.next_change(self) -> ChangeNumber { @journal.size() + 1 }

pub fn State.official_of(self, rate: RateId) -> History { @official.get(rate) else History.blank() }

pub spec fn State.knows(self, pair: Pair) -> Bool {
  @rates.has(pair.rate) and @calculators.has(pair.calculator)
}

// Someone who was shown this unit means the same by a number as the register does.
pub spec fn State.measures_in(self, rate: RateId, unit: Unit) -> Bool {
  @rates.row(rate)?.unit == unit
}

pub fn State.comparison(self, pair: Pair) -> Comparison {
  Comparison {
    official: @official_of(pair.rate),
    installed: @installed.get(pair.ids()) else History.blank(),
    marks: @marks.get(pair.ids()) else timeline.always(:unreviewed),
  }
}

pub spec fn State.mark_on(self, pair: Pair, day: Day) -> Standing {
  @marks.row(pair.ids())?.on(day) else :unreviewed
}

// Saves the pair's marks if they differ from those that it has, and returns whether they do.
pub fn State.set_marks(edit self, pair: Pair, marks: Timeline<Standing>) -> Bool {
  claim identical(self, State { ..old self, marks: @marks })
  claim @marks.differs_only_at(old @marks, pair.ids())
  claim every day: Day { @mark_on(pair, day) == marks.on(day) }
  claim result == any day: Day { (old self).mark_on(pair, day) != marks.on(day) }

  differs = not marks.agrees_with(@marks.get(pair.ids()) else timeline.always(:unreviewed))
  if differs { @marks.put(pair.ids(), marks) }
  differs
}

// The rules and the reports both call `comparison`, so only this would notice a mistake in it.
pub proof fn a_comparison_has_its_own_rows(db: State, pair: Pair, day: Day) {
  spec found = db.comparison(pair)
  spec ids = (pair.rate, pair.calculator)
  claim found.official.value_on(day) == db.official.row(pair.rate)?.value_on(day)
  claim found.installed.value_on(day) == db.installed.row(ids)?.value_on(day)
  claim found.marks.on(day) == (db.marks.row(ids)?.on(day) else :unreviewed)
}

// The calculator's use of each rate that has ever been recorded for it.
pub fn State.uses_in(self, calculator: CalculatorId) -> List<Pair> {
  claim every pair: Pair {
    result.has(pair) == (pair.calculator == calculator and @installed.row(pair.ids()) is not none)
  }

  @installed.all().keys().filter(ids => ids.1 == calculator).map(ids => Pair.of(ids))
}

// Each calculator's use of the rate.
pub fn State.uses_of(self, rate: RateId) -> List<Pair> {
  claim every pair: Pair {
    result.has(pair) == (pair.rate == rate and @installed.row(pair.ids()) is not none)
  }

  @installed.all().under(rate).keys().map(ids => Pair.of(ids))
}

// Whether a value has ever been recorded for the rate, even one that has been withdrawn since.
pub fn State.has_values(self, rate: RateId) -> Bool {
  // The rule about units and `rates.update` both call this, so only this claim would notice a slip.
  claim result
    == (@official.row(rate) is not none
      or any calculator: CalculatorId { @installed.row((rate, calculator)) is not none })

  @official.has(rate) or @installed.count_under(rate) > 0
}

pub const database = saved_state.Database<State>.new()

// Users sign in with an email address that they've shown is theirs. Their session is in a cookie.
pub const store_options: saved_state.Options = saved_state.Options {
  members: members.Options {
    token_transport: :cookie,
    names: :confirmed_emails,
    // So that an admin who leaves can be removed by another. Any admin can then demote or disable
    // the rest.
    top_role: Role.admin.rank(),
  },
}
