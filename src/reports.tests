// These read back what the screens draw from the reports.
import test_tabs { BrowserTab, css }
import server/scenarios
import ./main { play }
import ./reading { pair_address, stretch_address }
import ./sample { sample_office }
import ./state { Pair }
import ./team { Team }

with scenarios, test_tabs

fn style_of(tab: BrowserTab, selector: Str) -> Text {
  tab.attribute(css(selector), "style") else ""
}

test "the drawing puts each value and stretch on its days" {
  play(() => {
    team = Team()
    pair = team.add_late_pair()

    // This shows the 20 wrong days with 10 on each side, so each day is 2.5% wide.
    tab = team.dev.open_tab(stretch_address(pair, "2027-01-01"))
    expect tab.attribute(css("path.official"), "d") == "M0.00 88.00H25.00V12.00H100.00"
    expect tab.attribute(css("path.installed"), "d") == "M0.00 88.00H75.00V12.00H100.00"
    expect ["x", "width", "y", "height"].map(
      name => tab.attribute(css(".plot rect.danger"), name) else ""
    ) == ["25.00", "50.00", "12.00", "76.00"]
    expect tab.texts(css(".scale span")) == ["16%", "17%"]

    expect tab.texts(css(".lane.official .band")) == ["16%", "17%"]
    expect tab.attribute(css(".installed .band", text: "16%"), "data-tip")
      == "16%, 1 Jan 2026 – 20 Jan 2027"
    expect style_of(tab, ".track .unannounced") == "left: 25%; width: 30%;"
    expect style_of(tab, "a.stretch.danger") == "left: 25%; width: 50%;"
    expect tab.is_visible("1 – 20 Jan 2027: used 16% instead of 17%. To review.")
  })
}

test "a value isn't drawn as unannounced once an announced one has replaced it" {
  play(() => {
    team = Team()
    pair = team.add_late_pair()
    team.enter_official(pair.rate, "2027-01-05", 17, announced: "2027-01-02")

    // The late value only held for 4 days, and each is 2.5% wide.
    tab = team.dev.open_tab(stretch_address(pair, "2027-01-01"))
    expect style_of(tab, ".track .unannounced") == "left: 25%; width: 10%;"
  })
}

test "the installed line ends today, and the official one goes on" {
  play(() => {
    team = Team()
    pair = team.add_pair()
    team.enter_official(pair.rate, "2027-02-10", 17)  // That's 20 days, with today.
    tab = team.dev.open_tab(stretch_address(pair, "2027-03-01"))
    expect tab.attribute(css("path.installed"), "d") == "M0.00 88.00H75.00"
    expect tab.attribute(css("path.official"), "d") == "M0.00 88.00H25.00V12.00H100.00"
    expect style_of(tab, ".future") == "left: 75%;"
  })
}

test "a longer period brings older stretches into the drawing" {
  play(() => {
    team = Team()
    pair = team.add_late_pair()
    team.install(pair, "2026-01-10", 15)
    team.install(pair, "2026-01-12", 16)
    team.review(pair, "2026-01-10", "2026-01-11")
    tab = team.dev.open_tab(pair_address(pair))
    expect tab.count(css("a.stretch")) == 1
    tab.click("All")
    tab.click("10 – 11 Jan 2026: used 15% instead of 16%. Reviewed.")
    expect tab.texts(css("h1")) == ["10 – 11 Jan 2026"]
  })
}

test "the list of rates says how each stands" {
  play(() => {
    tab = sample_office().dev.open_tab("/rates")
    expect tab.texts(css("tbody td:not(:first-child)")).chunks(5).map(cells => cells.join(" | "))
      == [
        "16% | 1 Jan 2010 |  | 2 of 2 right | 0",
        "$7.0134 | 1 Jan 2027 | $6.6627 from 6 Mar 2027 | 1 of 1 right | 3",
        "2.12% | 1 Jan 2027 |  | 1 of 2 wrong | 73",
        "None |  |  | No official value | 0",
        "$121.90 | 1 Feb 2027 |  | 1 of 2 wrong | 20",
      ]
  })
}

test "the list of calculators says how each stands" {
  play(() => {
    tab = sample_office().ana.open_tab("/calculators")
    expect tab.texts(css(".row-link")) == ["Fines", "Invoice checker", "Payment plans", "Payroll"]
    expect tab.texts(css("tbody td:not(:first-child)"))
      == ["1 of 2 wrong", "24", "2 of 2 right", "3", "1 of 2 wrong", "60", "No official value", "9"]
  })
}

test "a rate's screen has each of its calculators, and a calculator's each of its rates" {
  play(() => {
    tab = sample_office().ana.open_tab("/rates")
    tab.click("Monthly surcharge")
    expect tab.texts(css(".lane .name"))
      == ["Official", "Fines Right today", "Payment plans Wrong today"]
    expect tab.texts(css(".stretches tbody tr")) == [
      "1 – 13 Jan 2027 13 Fines 2.07% 2.12% Reopened",
      "1 Jan – 1 Mar 2027 60 Payment plans 2.07% 2.12% To review",
      "1 – 8 Jan 2026 8 Fines 1.47% 2.07% Reviewed",
    ]

    tab.click("Calculators")
    tab.click("Payment plans")
    expect tab.texts(css(".lane .name")) == [
      "General IVA Official",
      "Installed Right today",
      "Monthly surcharge Official",
      "Installed Wrong today",
    ]
    expect tab.count(css(".stretches tbody tr")) == 1
  })
}

test "a developer gives a calculator its first rate" {
  play(() => {
    team = Team()
    team.enter_official(team.add_rate("IVA"), "2026-01-01", 16)
    tab = team.dev.open_tab("/calculators/{team.add_calculator("Refunds")}")
    tab.click("Record an installation")
    tab.click("IVA")
    tab.type("Value", "16")
    tab.type("From", "2027-02-01")
    tab.click("Save")
    expect tab.texts(css(".stats dd")) == ["16%", "16%", "Right", "0", "0"]
    expect not tab.is_visible("Save")
  })
}

test "the list of every stretch can be narrowed, and its totals follow" {
  play(() => {
    team = sample_office()
    tab = team.dev.open_tab("/stretches")
    expect tab.is_visible("7 stretches, with 122 wrong days")
    expect tab.texts(css("tbody tr"))[0]
      == "19 Feb – 1 Mar 2027 11 UMA, daily Fines $117.31 $121.90 To review"

    tab.visit("/stretches?filter=status:to_review,status:reopened,calculator:Fines")
    expect tab.is_visible("2 stretches, with 24 wrong days")
    expect tab.texts(css(".row-link")) == ["19 Feb – 1 Mar 2027", "1 – 13 Jan 2027"]
  })
}

test "a calculator that used a rate before its first official value is pointed out" {
  play(() => {
    team = Team()
    pair = team.add_pair()
    tab = team.ana.open_tab(pair_address(pair))
    expect tab.count(css(".alert")) == 0
    team.install(pair, "2025-12-31", 16)
    tab.reload()
    expect tab.has_text(
      css(".alert"),
      "It was in use on 31 Dec 2025, when there's no official value.",
    )
  })
}

test "no screen breaks, whatever is clicked or typed" {
  set_time_limit(3m)
  play(() => {
    team = sample_office()
    person = if each(true, false) { team.ana } else { team.dev }
    tab = person.open_tab("/")
    tab.click(each("Monthly surcharge in Payment plans", "1 – 13 Jan 2027", "IEPS on petrol"))
    tab.run_random_steps(60)
  })
}

test "the least and the greatest values and dates can be shown" {
  play(() => {
    team = Team()
    pair = Pair { rate: team.add_rate("Limit", :pesos), calculator: team.add_calculator("Old") }
    team.enter_official(pair.rate, "1970-01-01", 999_999_999_999.999999)
    team.enter_official(pair.rate, "2099-12-31", 1)
    team.install(pair, "1970-01-01", 0)
    team.review(pair, "1970-01-01", "2027-02-28")
    tab = team.ana.open_tab("{pair_address(pair)}?period=all_time")
    expect tab.texts(css(".stats dd"))
      == ["$999,999,999,999.999999", "$0.00", "Wrong", "20,879", "1"]
    tab.click("1 Jan 1970 – 28 Feb 2027")
    expect tab.is_visible("Too low by") and tab.count(css("a.stretch")) == 2
  })
}
