// README.md's example, through the screens.
import test_tabs { css }
import server/scenarios
import ./main { play }
import ./reading { figure }
import ./team { Team }

with scenarios, test_tabs

test "a late rate and four cases lead from an empty register to a reviewed stretch" {
  play(() => {
    team = Team()
    (analyst, developer) = (team.ana.open_tab("/"), team.dev.open_tab("/"))
    analyst.click("Rates")
    analyst.click("Add a rate")
    analyst.type("Name", "IVA")
    analyst.click("Save")
    analyst.click("Enter a value")
    analyst.type("Value", "15")
    analyst.type("Takes effect on", "2025-01-01")
    analyst.click("Save")

    developer.click("Calculators")
    developer.click("Add a calculator")
    developer.type("Name", "Counter")
    developer.click("Save")
    developer.click("Record an installation")
    developer.click("IVA")
    developer.type("Value", "15")
    developer.type("From", "2025-01-01")
    developer.click("Save")
    developer.click("Record an installation")
    developer.type("Value", "16")
    developer.type("From", "2025-02-21")
    developer.click("Save")

    analyst.click("Enter a value")
    analyst.type("Value", "16")
    analyst.type("Takes effect on", "2025-02-01")
    analyst.type("Announced on", "2025-02-13")
    analyst.click("Save")
    analyst.click("Overview")
    expect figure(analyst, "Days to review") == "20 in 1 stretch"

    file = "Folio,Day\nA1,2025-01-31\nA2,2025-02-01\nA3,2025-02-12\nA4,2025-02-20\n"
    developer.click("Calculators")
    developer.click("Counter")
    developer.click("Load cases")
    developer.add_file("cases.csv", "text/csv", file)
    developer.type(css("input[type=file]"), "cases.csv")
    expect developer.texts(css(".effect")) == ["4 cases are new, and 0 reviewed days would reopen."]
    developer.click("Load")
    expect figure(analyst, "Cases to check") == "3 once for each rate"

    analyst.click("1 – 20 Feb 2025")
    for (folio, outcome, amount) in [("A2", "Charge", "30"), ("A3", "Refund", "120.50")] {
      analyst.click("Check {folio}")
      analyst.type("Outcome", outcome)
      analyst.type("Amount", amount)
      analyst.click("Save")
    }

    analyst.click("Check the rest as No change")
    analyst.click("Check them")
    expect analyst.texts(css(".cases .stats div"))
      == ["Checked 3 of 3", "To refund $120.50", "To charge $30.00"]

    analyst.type("What was checked", "All three cases.")
    analyst.click("Mark as reviewed")
    analyst.click("Overview")
    expect analyst.is_visible("Every wrong day has been reviewed.")
    expect figure(analyst, "Days to review") == "0 in 0 stretches"
  })
}
