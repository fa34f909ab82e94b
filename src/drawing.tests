// A number in the drawing mustn't be taken for another, on a desktop or on a phone.
import test_tabs { BrowserTab, css }
import server/scenarios
import ./main { play }
import ./state { Pair }
import ./team { Team }

with scenarios, test_tabs

fn add_close_values(team: Team) -> Pair {
  pair = Pair { rate: team.add_rate("ISR"), calculator: team.add_calculator("Counter") }
  team.enter(pair.rate, "2026-01-01", 13.8)
  team.enter(pair.rate, "2027-01-01", 15.2)
  team.install(pair, "2026-01-01", 13.8)
  team.install(pair, "2027-01-25", 15.2)
  team.install(pair, "2027-02-03", 15.02)
  pair
}

fn open_drawing(team: Team, pair: Pair, width: Int) -> BrowserTab {
  tab = team.ana.open_tab("/rates/{pair.rate}/{pair.calculator}")
  tab.resize(width, 800)
  tab
}

test "the plot labels 13.8% and 15.2%, and not the 15.02% that's just under that" {
  play(() => {
    team = Team()
    tab = open_drawing(team, add_close_values(team), each(390, 1_280))
    expect tab.texts(css(".scale span")) == ["13.8%", "15.2%"]
  })
}

test "a lane doesn't cut 15.02% short" {
  play(() => {
    team = Team()
    tab = open_drawing(team, add_close_values(team), each(390, 1_280))
    expect not tab.overflows_horizontally(css(".band span"))
  })
}

test "pointing at a reopened stretch gives its value, though it's no longer wrong" {
  play(() => {
    team = Team()
    pair = add_close_values(team)
    team.review(pair, "2027-01-01", "2027-01-24")
    team.move(pair, "2027-01-25", "2027-01-20")
    tab = open_drawing(team, pair, 1_280)
    tab.hover(css("a.stretch.warning"))
    expect scenarios.becomes_true(2s, () => tab.count(test_tabs.role(:tooltip)) == 1)
    expect tab.texts(test_tabs.role(:tooltip))
      == ["20 – 24 Jan 2027: used 15.2%, and no longer wrong. Reopened."]
  })
}
