// A number only means something in its rate's unit, which can change until there's a value.
import calls { Edit }
import test_tabs { BrowserTab, css }
import server/scenarios
import server/scenarios { wait }
import ../share/amounts { Unit }
import ./main { play }
import ./rates { RateDetails }
import ./reading { pair_address }
import ./state { Pair }
import ./team { Team }

with scenarios

fn add_unused_pair(team: Team) -> Pair {
  Pair { rate: team.add_rate("Ceiling", :percent), calculator: team.add_calculator("Payroll") }
}

fn set_unit(team: Team, pair: Pair, unit: Unit) {
  was = team.ana.send(Server.rates.one(pair.rate)).details
  _ = team.ana.send(Server.rates.update(pair.rate, Edit.of(was, RateDetails { ..was, unit })))
}

// Types a first value for the rate, as an analyst or as a developer, and leaves it unsaved.
fn type_sixteen(team: Team, pair: Pair) -> BrowserTab {
  (person, button, date_field) = each(
    (team.ana, "Enter a value", "Takes effect on"),
    (team.dev, "Record an installation", "From"),
  )
  tab = person.open_tab(pair_address(pair))
  tab.click(button)
  tab.type("Value", "16")
  tab.type(date_field, "2027-01-01")
  tab
}

test "a value that was typed as a percentage isn't saved as pesos without a second look"
    with test_tabs {
  play(() => {
    team = Team()
    pair = add_unused_pair(team)
    tab = type_sixteen(team, pair)
    set_unit(team, pair, :pesos)
    wait(each(0s, 5s))  // The page may or may not have heard.
    tab.click("Save")
    expect not team.ana.send(Server.rates.one(pair.rate)).has_values
    expect tab.has_text(css("dialog"), "has changed since") and tab.has_text(css("dialog"), "MXN")

    wait(1s)
    tab.click("Save")
    expect tab.texts(css("tbody strong")) == ["$16.00"]
  })
}

test "an installation fixes the unit too, even once it has been withdrawn" {
  play(() => {
    team = Team()
    pair = add_unused_pair(team)
    team.install(pair, "2027-01-01", 16)
    if each(false, true) { team.withdraw_installation(pair, "2027-01-01") }
    expect set_unit(team, pair, :pesos) fails e and e.field == "unit"
  })
}
