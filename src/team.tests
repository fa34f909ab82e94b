// What the scenes share. A scene starts on 1 March 2027, at about 03:00 in Mexico City.
import calls { Edit, Seen }
import time { Date }
import server/scenarios { TestClient }
import ../share/amounts { Amount, Unit }
import ./calculators { CalculatorDetails }
import ./official { OfficialValue }
import ./people { invited }
import ./rates { RateDetails }
import ./state { CalculatorId, RateId }

pub fn date(text: Str) -> Date { Date.parse(text) else panic("that isn't a date") }

// Ana is an analyst, and Dev is a developer.
pub data Team { ana: TestClient, dev: TestClient }

pub fn Team.new() -> Team {
  Team { ana: invited("ana", :analyst).0, dev: invited("dev", :developer).0 }
}

pub fn Team.add_rate(self, name: Str, unit: Unit = :percent) -> RateId {
  @ana.send(Server.rates.add(RateDetails { name, unit }))
}

pub fn Team.enter(self, rate: RateId, from: Str, value: Amount, announced: Str = "") {
  official = OfficialValue { from: date(from), value, announced: Date.parse(announced) }
  @ana.send(Server.official.enter(rate, official))
}

pub fn Team.official_from(self, rate: RateId, from: Str) -> OfficialValue {
  values = @ana.send(Server.rates.one(rate)).values
  copy (values.first_where(it => it.from == date(from)) else panic("no value begins then"))
}

pub fn Team.correct(self, rate: RateId, from: Str, value: Amount) {
  was = @official_from(rate, from)
  change = Edit.of(was, OfficialValue { ..was, value })
  _ = @ana.send(Server.official.correct(rate, was.from, change, "An erratum."))
}

pub fn Team.withdraw(self, rate: RateId, from: Str) {
  @ana.send(Server.official.withdraw(rate, Seen.of(@official_from(rate, from)), "A mistake."))
}

pub fn Team.add_calculator(self, name: Str) -> CalculatorId {
  @dev.send(Server.calculators.add(CalculatorDetails { name }))
}
