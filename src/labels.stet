// How one screen names and links to what's on another.
import ../share/amounts { Unit }
import ./state { RateId, State }

pub data RateLabel { id: RateId, name: Text, unit: Unit }

pub fn rate(db: State, id: RateId) -> RateLabel {
  saved = db.rates.get(id) else panic("a rate is never removed")
  RateLabel { id, name: saved.name, unit: saved.unit }
}
