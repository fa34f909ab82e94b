// A made-up office with something of every kind in it, for the tests of totals and for screenshots.
import ../share/amounts { Amount }
import ./state { CalculatorId, Pair, RateId }
import ./team { Team }

pub fn sample_office() -> Team {
  team = Team()
  fines = team.add_calculator("Fines", "Penalties for late or missing returns")
  invoices = team.add_calculator("Invoice checker", "Validates CFDI totals at the counter")
  plans = team.add_calculator("Payment plans", "Instalments on overdue balances")
  payroll = team.add_calculator("Payroll", "Withholding on wages")

  add_iva(team, invoices, plans)
  add_fuel_duty(team, invoices)
  add_surcharge(team, fines, plans)
  add_uma(team, fines, payroll)

  // No analyst has entered a value for this yet.
  ceiling = team.add_rate("Subsidy ceiling", :pesos, "Highest monthly wage that gets the subsidy")
  _ = uses(team, ceiling, payroll, [("2026-10-01", 11_492.66)])
  team
}

fn uses(team: Team, rate: RateId, calculator: CalculatorId, values: [(Str, Amount)]) -> Pair {
  pair = Pair { rate, calculator }
  for installed in values { team.install(pair, installed.0, installed.1) }
  pair
}

// This has always been right.
fn add_iva(team: Team, invoices: CalculatorId, plans: CalculatorId) {
  iva = team.add_rate("General IVA", :percent, "Ley del IVA, article 1")
  team.enter_official(iva, "2010-01-01", 16, announced: "2009-12-07")
  for calculator in [invoices, plans] { _ = uses(team, iva, calculator, [("2024-03-01", 16)]) }
}

// It was three days late, and another change is coming.
fn add_fuel_duty(team: Team, invoices: CalculatorId) {
  duty = team.add_rate("IEPS on petrol", :pesos, "Per litre, under 91 octane")
  team.enter_official(duty, "2026-01-01", 6.7001, announced: "2025-12-22")
  team.enter_official(duty, "2027-01-01", 7.0134, announced: "2026-12-28")
  team.enter_official(duty, "2027-03-06", 6.6627, announced: "2027-02-26")
  _ = uses(team, duty, invoices, [("2026-01-01", 6.7001), ("2027-01-04", 7.0134)])
}

// A correction has reopened 13 days in Fines, and Payment plans has been wrong for 60.
fn add_surcharge(team: Team, fines: CalculatorId, plans: CalculatorId) {
  surcharge =
    team.add_rate("Monthly surcharge", :percent, "Recargos on late payment, CFF article 21")
  team.enter_official(surcharge, "2025-01-01", 1.47)
  team.enter_official(surcharge, "2026-01-01", 2.07, announced: "2025-12-28")
  team.enter_official(surcharge, "2027-01-01", 2.21, announced: "2027-01-12")
  pair =
    uses(team, surcharge, fines, [("2025-01-01", 1.47), ("2026-01-09", 2.07), ("2027-01-14", 2.12)])
  _ = uses(team, surcharge, plans, [("2025-01-01", 1.47), ("2026-01-01", 2.07)])
  team.review(pair, "2026-01-01", "2026-01-08")
  team.review(pair, "2027-01-01", "2027-01-13")
  team.correct_official(surcharge, "2027-01-01", 2.12)
}

// Payroll installed it 9 days early. Fines still hasn't, and 18 of its 29 days have been reviewed.
fn add_uma(team: Team, fines: CalculatorId, payroll: CalculatorId) {
  uma = team.add_rate("UMA, daily", :pesos, "Unidad de Medida y Actualización")
  team.enter_official(uma, "2026-02-01", 117.31, announced: "2026-01-09")
  team.enter_official(uma, "2027-02-01", 121.90, announced: "2027-01-08")
  _ = uses(team, uma, payroll, [("2026-02-01", 117.31), ("2027-01-23", 121.90)])
  team.review(uses(team, uma, fines, [("2026-02-01", 117.31)]), "2027-02-01", "2027-02-18")
}
