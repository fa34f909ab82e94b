// How one screen names and links to what's on another.
import ../share/amounts { Unit }
import ./state { CalculatorId, RateId, State }

pub data RateLabel { id: RateId, name: Text, unit: Unit }
pub data CalculatorLabel { id: CalculatorId, name: Text }

pub spec fn RateLabel.names(self, db: State, id: RateId) -> Bool {
  @id == id and db.rates.row(id) is some(saved) and @name == saved.name and @unit == saved.unit
}

pub spec fn CalculatorLabel.names(self, db: State, id: CalculatorId) -> Bool {
  @id == id and db.calculators.row(id)?.name == @name
}

pub fn rate(db: State, id: RateId) -> RateLabel {
  saved = db.rates.get(id) else panic("a rate is never removed")
  RateLabel { id, name: saved.name, unit: saved.unit }
}

pub fn calculator(db: State, id: CalculatorId) -> CalculatorLabel {
  saved = db.calculators.get(id) else panic("a calculator is never removed")
  CalculatorLabel { id, name: saved.name }
}
