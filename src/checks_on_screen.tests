// Checking cases, as an analyst does it on the screen.
import test_tabs { BrowserTab, css }
import server/scenarios
import server/scenarios { becomes_true }
import ./main { play }
import ./reading { figure, stretch_address }
import ./team { Team }

with scenarios, test_tabs

fn totals(tab: BrowserTab) -> List<Text> { tab.texts(css(".cases .stats div")) }

// The cases to check, and the days to review.
fn overview(team: Team) -> List<Text> {
  tab = team.dev.open_tab("/")
  [figure(tab, "Cases to check"), figure(tab, "Days to review")]
}

fn check(tab: BrowserTab, folio: Str, outcome: Str, amount: Str) {
  tab.click("Check {folio}")
  tab.type("Outcome", outcome)
  tab.type("Amount", amount)
  tab.click("Save")
}

test "an analyst checks a stretch's cases, and can then review it" {
  play(() => {
    team = Team()
    iva = team.add_cases().iva
    expect overview(team) == ["4 once for each rate", "26 in 2 stretches"]
    tab = team.ana.open_tab(stretch_address(iva, "2027-02-01"))
    expect tab.texts(css(".cases tbody tr")) == [
      "A2 1 Feb 2027 Unchecked Check",
      "A3 12 Feb 2027 Unchecked Check",
      "A4 20 Feb 2027 Unchecked Check",
    ]
    tab.type("What was checked", "All three.")
    tab.click("Mark as reviewed")
    expect tab.is_visible("These days can't be reviewed, since 3 cases are unchecked.")

    check(tab, "A3", "Refund", "120.50")
    check(tab, "A2", "Charge", "30")
    tab.click("Check the rest as No change")
    expect tab.is_visible("Check 1 case as No change?")
    tab.click("Check them")
    expect totals(tab) == ["Checked 3 of 3", "To refund $120.50", "To charge $30.00"]
    expect tab.texts(css(".cases td strong")) == ["Charge $30.00", "Refund $120.50", "No change"]
    expect tab.is_visible("Replace A3") and tab.is_disabled("Check the rest as No change")

    tab.click("Mark as reviewed")
    expect tab.count(css(".cases button")) == 0
    expect overview(team) == ["1 once for each rate", "6 in 1 stretch"]
  })
}

test "a check needs an outcome, and a refund needs whole cents above zero" {
  play(() => {
    team = Team()
    iva = team.add_cases().iva
    tab = team.ana.open_tab(stretch_address(iva, "2027-02-01"))
    if each(some("0"), some("1.005"), some("-3"), some(""), none) is some(amount) {
      check(tab, "A3", "Refund", amount)
    } else {
      tab.click("Check A3")
      tab.click("Save")
    }

    expect tab.count(css(".field-error")) == 1 and team.case(iva, "A3").check is none
  })
}

test "a lapsed check is still shown, but is in no total, and a developer gets no buttons" {
  play(() => {
    team = Team()
    iva = team.add_reviewed_cases().iva
    team.move_official(iva.rate, "2027-02-01", "2027-02-05")
    tab = team.dev.open_tab(stretch_address(iva, "2027-02-01"))
    expect totals(tab) == ["Checked 0 of 1", "To refund $0.00", "To charge $0.00"]
    expect tab.texts(css(".cases tbody tr"))[0]
      .starts_with("A2 1 Feb 2027 Lapsed Charge $30.00 ana, 1 Mar")
    expect tab.count(css(".cases button")) == 0
  })
}

test "one step leaves out a case that's loaded while its question is showing" {
  play(() => {
    team = Team()
    iva = team.add_cases().iva
    tab = team.ana.open_tab(stretch_address(iva, "2027-02-01"))
    tab.click("Check the rest as No change")
    _ = team.load(iva.calculator, ["B1,2027-02-12"])
    expect becomes_true(1m, () => totals(tab)[0] == "Checked 0 of 4")
    tab.click("Check them")
    expect team.cases_at(iva, "2027-02-01")
      == ["A2 no change", "A3 no change", "B1 unchecked", "A4 no change"]
  })
}

test "one step leaves out lapsed refunds and charges, and its question says how many" {
  play(() => {
    team = Team()
    iva = team.add_reviewed_cases().iva
    team.correct_official(iva.rate, "2027-02-01", 17)
    tab = team.ana.open_tab(stretch_address(iva, "2027-02-01"))
    tab.click("Check the rest as No change")
    expect tab.is_visible("Check 1 case as No change?")
    expect tab.texts(css("dialog"))
      .join("")
      .contains(
        "It leaves out 2 cases with a lapsed refund or charge, which must be checked one by one."
      )

    tab.click("Check them")
    expect team.cases_at(iva, "2027-02-01")
      == ["A2 lapsed charge 30.00", "A3 lapsed refund 120.50", "A4 no change"]
    expect tab.texts(css(".cases td del")) == ["Charge $30.00", "Refund $120.50"]
    expect totals(tab) == ["Checked 1 of 3", "To refund $0.00", "To charge $0.00"]
    expect tab.is_disabled("Check the rest as No change")
    expect team.check_rest(iva, "2027-02-01") fails e and e.message.starts_with("None of the past")
    expect team.review(iva, "2027-02-01", "2027-02-20") fails e
      and e.message == "These days can't be reviewed, since 2 cases are unchecked."

    team.check(iva, "A3", :no_change)
    expect team.cases_at(iva, "2027-02-01")[1] == "A3 no change"
  })
}

test "the counts follow a one-step check, the cases' own checks and a corrected case on one day" {
  play(() => {
    team = Team()
    iva = team.add_cases().iva
    _ = team.load(iva.calculator, [
      "B1,2027-02-12", "B2,2027-02-12", "B3,2027-02-12", "B4,2027-02-25",
    ])
    team.check(iva, "B1", :refund(2))
    team.correct_official(iva.rate, "2027-02-01", 17)
    expect team.stretches(iva)[1] == "12 Feb 2027: 15% for 17%, held"
    expect team.check_rest(iva, "2027-02-12") == 3
    team.check(iva, "B2", :charge(3))
    team.correct_day("B4", "2027-02-12")

    tab = team.ana.open_tab(stretch_address(iva, "2027-02-12"))
    expect totals(tab) == ["Checked 3 of 5", "To refund $0.00", "To charge $3.00"]
    tab.click("Check the rest as No change")
    expect tab.is_visible("Check 1 case as No change?")
    expect tab.has_text(css("dialog"), "It leaves out 1 case with")
    tab.click("Check them")
    expect totals(tab) == ["Checked 4 of 5", "To refund $0.00", "To charge $3.00"]
    expect tab.texts(css(".cases tbody tr"))[1].starts_with("B1 12 Feb 2027 Lapsed Refund $2.00")
  })
}

test "a check is stopped once if its day's value changes while the form is open" {
  play(() => {
    team = Team()
    iva = team.add_cases().iva
    tab = team.ana.open_tab(stretch_address(iva, "2027-02-01"))
    tab.click("Check A3")
    tab.type("Outcome", "No change")
    team.correct_installation(iva, "2027-01-01", 14)
    expect becomes_true(1m, () => tab.texts(css("dialog dd")) == ["14%", "16%"])
    tab.click("Save")
    expect team.case(iva, "A3").check is none
    tab.click("Save")
    expect team.case(iva, "A3").check?.outcome == :no_change
  })
}

test "a long list of cases is in pages, and its totals are of them all" {
  play(() => {
    team = Team()
    iva = team.add_counter()
    _ = team.load(iva.calculator, List.filled_by(60, n => "F{n.zero_pad(2)},2027-02-02"))
    tab = team.ana.open_tab(stretch_address(iva, "2027-02-01"))
    expect tab.count(css(".cases tbody tr")) == 25
    tab.click("Next page")
    check(tab, "F25", "Refund", "92233720368547758.07")
    check(tab, "F49", "Refund", "92233720368547758.07")
    expect totals(tab)[..2] == ["Checked 2 of 60", "To refund $184,467,440,737,095,516.14"]
  })
}
