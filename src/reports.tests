// These read back what the screens draw from the reports.
import test_tabs { BrowserTab, css }
import server/scenarios
import ./main { play }
import ./team { Team }

with scenarios, test_tabs

fn style_of(tab: BrowserTab, selector: Str) -> Text {
  tab.attribute(css(selector), "style") else ""
}

test "the drawing puts each value and stretch on its days" {
  play(() => {
    team = Team()
    pair = team.add_late_pair()

    // This shows the 20 wrong days with 10 on each side, so each day is 2.5% wide.
    tab = team.dev.open_tab("/stretches/{pair.rate}/{pair.calculator}/2027-01-01")
    expect tab.attribute(css("path.official"), "d") == "M0.00 88.00H25.00V12.00H100.00"
    expect tab.attribute(css("path.installed"), "d") == "M0.00 88.00H75.00V12.00H100.00"
    expect ["x", "width", "y", "height"].map(
      name => tab.attribute(css(".plot rect.danger"), name) else ""
    ) == ["25.00", "50.00", "12.00", "76.00"]
    expect tab.texts(css(".scale span")) == ["16%", "17%"]

    expect tab.texts(css(".lane.official .band")) == ["16%", "17%"]
    expect tab.attribute(css(".installed .band", text: "16%"), "data-tip")
      == "16%, 1 Jan 2026 – 20 Jan 2027"
    expect style_of(tab, ".track .unannounced") == "left: 25%; width: 30%;"
    expect style_of(tab, "a.stretch.danger") == "left: 25%; width: 50%;"
    expect tab.is_visible("1 – 20 Jan 2027: used 16% instead of 17%. To review.")
  })
}

test "a longer period brings older stretches into the drawing" {
  play(() => {
    team = Team()
    pair = team.add_late_pair()
    team.install(pair, "2026-01-10", 15)
    team.install(pair, "2026-01-12", 16)
    team.review(pair, "2026-01-10", "2026-01-11")
    tab = team.dev.open_tab("/rates/{pair.rate}/{pair.calculator}")
    expect tab.count(css("a.stretch")) == 1
    tab.click("All")
    tab.click("10 – 11 Jan 2026: used 15% instead of 16%. Reviewed.")
    expect tab.texts(css("h1")) == ["10 – 11 Jan 2026"]
  })
}
