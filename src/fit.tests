// Whatever has been saved has to be readable on a desktop and on a phone.
import test_tabs { css }
import server/scenarios
import ./main { play }
import ./state { Pair }
import ./team { Team }

with scenarios, test_tabs

test "on a phone, a stretch's two values don't run into each other" {
  play(() => {
    team = Team()
    pair = Pair { rate: team.add_rate("Limit", :pesos), calculator: team.add_calculator("Regime") }
    team.enter(pair.rate, "2027-01-01", 300_000_000)
    team.install(pair, "2027-01-01", 250_000_000)
    tab = team.ana.open_tab("/stretches/{pair.rate}/{pair.calculator}/2027-01-01")
    tab.resize(390, 800)
    expect not tab.overflows_horizontally(css(".stats div"))
  })
}
