// How one screen names and links to what's on another.
import ../share/amounts { Unit }
import ./state { CalculatorId, RateId, State }

pub data RateLabel { id: RateId, name: Text, unit: Unit }
pub data CalculatorLabel { id: CalculatorId, name: Text }

pub fn rate(db: State, id: RateId) -> RateLabel {
  saved = db.rates.get(id) else panic("a rate is never removed")
  RateLabel { id, name: saved.name, unit: saved.unit }
}

pub fn calculator(db: State, id: CalculatorId) -> CalculatorLabel {
  saved = db.calculators.get(id) else panic("a calculator is never removed")
  CalculatorLabel { id, name: saved.name }
}
