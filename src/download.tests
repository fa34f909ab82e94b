import calls { Seen }
import server/scenarios
import server/scenarios { anonymous }
import ./main { play }
import ./people { invited }
import ./reading { sheet_lines }
import ./state { Pair }
import ./team { Team }
import ./reviews

with scenarios

type Exact = Decimal(6)

test "a value's cell reads back as exactly that value" (amount: Amount) {
  expect Exact.read(number(amount))?.units == amount.units
}

test number {
  none                         => ""
  some(0)                      => "0"
  some(1_000.000001)           => "1000.000001"
  some(999_999_999_999.999999) => "999999999999.999999"
}

test "the spreadsheet has each stretch, and who reviewed or reopened it" {
  play(() => {
    team = Team()
    pair = Pair {
      rate: team.add_rate("Ceiling", :pesos),
      calculator: team.add_calculator("=Payroll"),
    }

    team.enter_official(pair.rate, "2027-02-01", 11_492.66)
    team.install(pair, "2027-02-01", 10_171)
    team.review(pair, "2027-02-01", "2027-02-20")
    team.install(pair, "2027-02-15", 11_492.66)
    team.install(pair, "2027-02-27", 9)

    expect sheet_lines(team.dev, "stretches")[1..] == [
      "Ceiling,'=Payroll,2027-02-01,2027-02-14,14,10171,11492.66,pesos,yes,reviewed,ana,2027-03-01,Checked.",
      "Ceiling,'=Payroll,2027-02-15,2027-02-20,6,11492.66,11492.66,pesos,no,reopened,dev,2027-03-01,",
      "Ceiling,'=Payroll,2027-02-27,2027-03-01,3,9,11492.66,pesos,yes,to review,,,",
    ]
    expect anonymous().get("/stretches.csv").status() == 401
  })
}

// The ' is what keeps a spreadsheet from making these 7, 100000 and a day in March or April.
test "nothing that a person typed is left for a spreadsheet to turn into a number or a date" {
  play(() => {
    (team, typed) = (Team(), each("007", "1e5", "3-4"))
    pair = Pair { rate: team.add_rate(typed), calculator: team.add_calculator(typed) }
    team.enter_official(pair.rate, "2027-02-28", 17)
    team.install(pair, "2027-02-28", 16)
    seen = team.stretch_at(pair, "2027-02-28")
    (analyst, _) = invited(typed, :analyst)
    analyst.send(Server.reviews.mark(pair, Seen.of(seen), seen.first, seen.first, typed))

    expect sheet_lines(analyst, "stretches")[1]
      == "'{typed},'{typed},2027-02-28,2027-02-28,1,16,17,percent,yes,reviewed,'{typed},2027-03-01,'{typed}"
  })
}
