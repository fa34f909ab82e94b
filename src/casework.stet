// The taxpayers' cases that each calculator handled.
part of state

pub type Folio = Text where 1 <= it.char_count() <= 40

// The text is the folio's `names.reading_key`. So a stretch's cases are next to each other, by day
// and then folio.
pub type CaseKey = (CalculatorId, DayNumber, Text)

// `load` is the change that added it.
pub data Case { folio: Folio, load: ChangeNumber }

pub data CaseIndexes { folio: store.Index<(Text, CalculatorId)>, load: store.Index<ChangeNumber> }

pub CaseIndexes is store.Indexes<CaseKey, Case> {
  fn add_keys(edit self, key: CaseKey, case: Case) {
    @folio.add_unique((key.2, key.0))
    @load.add(case.load)
  }
}

// How many cases a load added, and the first and last of their days.
pub data Load { count: Int, first: Date, last: Date }

pub fn State.days_loaded_by(self, load: ChangeNumber) -> Timeline<Bool> {
  claim every day: Day {
    result.on(day) == any key: CaseKey { key.1 == day and @cases.row(key)?.load == load }
  }

  timeline.on_days(@cases.all_with_key(it => it.load, load).keys().map(key => Day(key.1)))
}

// The calculator's use of each rate that has ever been recorded for it.
pub fn State.uses_in(self, calculator: CalculatorId) -> List<Pair> {
  claim every pair: Pair {
    result.has(pair) == (pair.calculator == calculator and @installed.row(pair.ids()) is not none)
  }

  @installed.all().keys().filter(ids => ids.1 == calculator).map(ids => Pair.of(ids))
}
