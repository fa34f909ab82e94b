import server/scenarios
import server/scenarios { anonymous }
import ./main { play }
import ./state { Pair }
import ./team { Team }

with scenarios

type Exact = Decimal(6)

test "a value's cell reads back as exactly that value" (amount: Amount) {
  expect Exact.read(number(amount))?.units == amount.units
}

test number {
  none                         => ""
  some(0)                      => "0"
  some(1_000.000001)           => "1000.000001"
  some(999_999_999_999.999999) => "999999999999.999999"
}

test "the spreadsheet has each stretch, and who reviewed or reopened it" {
  play(() => {
    team = Team()
    pair = Pair {
      rate: team.add_rate("Ceiling", :pesos),
      calculator: team.add_calculator("=Payroll"),
    }

    team.enter(pair.rate, "2027-02-01", 11_492.66)
    team.install(pair, "2027-02-01", 10_171)
    team.review(pair, "2027-02-01", "2027-02-20")
    team.install(pair, "2027-02-15", 11_492.66)
    team.install(pair, "2027-02-27", 9)

    sheet = team.dev.get("/stretches.csv").body
    expect sheet.lines()[1..].map(line => line.trim().replace("\"", "")) == [
      "Ceiling,'=Payroll,2027-02-01,2027-02-14,14,10171,11492.66,pesos,yes,reviewed,ana,2027-03-01,Checked.",
      "Ceiling,'=Payroll,2027-02-15,2027-02-20,6,11492.66,11492.66,pesos,no,reopened,dev,2027-03-01,",
      "Ceiling,'=Payroll,2027-02-27,2027-03-01,3,9,11492.66,pesos,yes,to review,,,",
    ]
    expect anonymous().get("/stretches.csv").status() == 401
  })
}
