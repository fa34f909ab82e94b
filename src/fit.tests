// Whatever has been saved has to be readable on a desktop and on a phone.
import calls { Seen }
import test_tabs { css }
import server/scenarios
import ./main { play }
import ./official { OfficialValue }
import ./reading { pair_address, stretch_address }
import ./reviews
import ./sample { sample_office }
import ./state { Pair }
import ./team { Team, date }

with scenarios, test_tabs

test "on a phone, a stretch's two values don't run into each other" {
  play(() => {
    team = Team()
    pair = Pair { rate: team.add_rate("Limit", :pesos), calculator: team.add_calculator("Regime") }
    team.enter_official(pair.rate, "2027-01-01", 300_000_000)
    team.install(pair, "2027-01-01", 250_000_000)
    tab = team.ana.open_tab(stretch_address(pair, "2027-01-01"))
    tab.resize(390, 800)
    expect not tab.overflows_horizontally(css(".stats div"))
  })
}

// Long text with no spaces is common enough, as in a system's name or a link to a decree.
test "every screen has room for the longest values, names and notes" {
  set_time_limit(2m)
  play(() => {
    (team, day) = (Team(), date("2027-01-01"))
    pair = Pair {
      rate: team.add_rate("R".repeat(80), :pesos, "D".repeat(500)),
      calculator: team.add_calculator("C".repeat(80), "D".repeat(500)),
    }

    value = OfficialValue { from: day, value: 999_999_999_999.999999, source: "S".repeat(200) }
    team.ana.send(Server.official.enter(pair.rate, Seen.of(:pesos), value, none))
    team.install(pair, "{day}", 444_444_444_444.444444)
    folio = "W".repeat(40)
    _ = team.load(pair.calculator, ["{folio},{day}"])
    team.check(pair, folio, :refund(92_233_720_368_547_758.07))
    seen = Seen.of(team.stretch_at(pair, "{day}"))
    team.ana.send(Server.reviews.mark(pair, seen, day, day, "N".repeat(1_000)))

    tab = team.ana.open_tab("/")
    tab.resize(each(390, 1_280), 800)
    (rate, calculator) = (pair.rate, pair.calculator)
    for address in [
      "/", "/journal", "/rates", "/rates/{rate}", pair_address(pair), "/calculators",
      "/calculators/{calculator}", "/stretches", stretch_address(pair, "{day}"),
      "/cases?folio={folio}",
    ] {
      tab.visit(address)
      expect not tab.overflows_horizontally(
        css("html, hgroup, .stats div, .account, .found-case small")
      )
    }
  })
}

test "on the overview, a held stretch's two badges leave room for its dates" {
  play(() => {
    team = sample_office()
    team.install(team.add_counter(), "2027-02-01", 16, reason: "Release 4.2")
    tab = team.ana.open_tab("/")
    tab.resize(each(390, 1_024, 1_280), 800)
    expect tab.bounding_box("1 – 20 Feb 2027").height < 45.0  // That's two lines at most.
  })
}
