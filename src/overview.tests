import calls { Seen }
import test_tabs { css }
import server/scenarios
import server/scenarios { wait }
import ./account { signed_in }
import ./installed { Installation }
import ./main { play }
import ./reading { figure, pair_address }
import ./sample { sample_office }
import ./state { Pair }
import ./team { Team, date }

with scenarios, test_tabs

test "the overview adds up what's wrong, what's waiting and what's coming" {
  play(() => {
    tab = sample_office().ana.open_tab("/")
    expect tab.texts(css(".stats div")) == [
      "Wrong today 2 of 8 installed values",
      "Days to review 96 in 5 stretches",
      "Reopened 13 of those days",
      "Cases to check 0 once for each rate",
      "About to change 1 of 5 rates",
    ]
    expect tab.texts(css(".wrong-today li div")) == [
      "Monthly surcharge in Payment plans Uses 2.07% instead of 2.12%. Wrong since 1 Jan 2027.",
      "UMA, daily in Fines Uses $117.31 instead of $121.90. Wrong since 1 Feb 2027.",
      "Subsidy ceiling in Payroll Uses $11,492.66, which can't be checked yet.",
    ]
    expect tab.texts(css(".review-queue li")) == [
      "1 – 3 Jan 2027 IEPS on petrol in Invoice checker, 3 days To review",
      "1 – 13 Jan 2027 Monthly surcharge in Fines, 13 days Reopened",
      "1 Jan – 1 Mar 2027 Monthly surcharge in Payment plans, 60 days To review",
      "23 – 31 Jan 2027 UMA, daily in Payroll, 9 days To review",
      "19 Feb – 1 Mar 2027 UMA, daily in Fines, 11 days To review",
    ]
    expect tab.texts(css(".unofficial li"))
      == ["Subsidy ceiling in Payroll 152 days with no official value"]
    expect tab.texts(css(".coming-up li"))
      == ["IEPS on petrol $6.6627 from 6 Mar 2027, for Invoice checker In 5 days"]
    expect tab.count(css(".lane")) == 8
  })
}

test "a single right day starts the count of wrong ones again" {
  play(() => {
    team = Team()
    pair = team.add_late_pair()
    team.install(pair, "2027-01-22", 18)
    expect team.dev.open_tab("/").has_text(css(".wrong-today"), "Wrong since 22 Jan 2027.")
  })
}

test "an overview that's left open notices a value that takes effect at midnight" {
  set_time_limit(2m)
  play(() => {
    team = Team()
    team.enter_official(team.add_pair().rate, "2027-03-02", 17)
    wait(20h + 50m)
    tab = team.dev.open_tab("/")
    expect tab.is_visible("Every calculator is using the official values.")
    expect tab.is_visible("Every wrong day has been reviewed.")
    wait(15m)
    expect tab.has_text(css(".wrong-today"), "Uses 16% instead of 17%. Wrong since 2 Mar 2027.")
  })
}

test "a new register says how to begin" {
  play(() => {
    tab = signed_in("admin").open_tab("/")
    tab.click("invite an analyst and a developer")
    expect tab.texts(css("h1")) == ["People"]
  })
}

test "days that a correction has made right are waiting for review, but don't count as wrong" {
  play(() => {
    team = Team()
    pair = team.add_pair()
    team.enter_official(pair.rate, "2027-02-01", 17)
    team.review(pair, "2027-02-01", "2027-02-10")
    team.enter_official(pair.rate, "2027-02-11", 17)
    team.correct_official(pair.rate, "2027-02-01", 16)

    tab = team.dev.open_tab("/")
    expect tab.has_text(css(".wrong-today"), "Wrong since 11 Feb 2027.")
    expect figure(tab, "Days to review") == "29 in 2 stretches"
    tab.click("Stretches")
    expect tab.is_visible("2 stretches, with 19 wrong days")
  })
}

test "past days that have no official value are listed, until an analyst enters one" {
  play(() => {
    team = Team()
    kiosk = Pair { ..team.add_counter(), calculator: team.add_calculator("Kiosk") }
    team.install(kiosk, "2026-12-01", 15)
    stop = Installation { from: date("2026-12-11"), in_use: :stopped }
    team.dev.send(Server.installed.record(kiosk, Seen.of(:percent), stop, none))
    team.install(kiosk, "2026-12-27", 15)
    team.install(kiosk, "2027-02-01", 16)

    tab = team.dev.open_tab("/")
    expect tab.texts(css(".unofficial li")) == ["IVA in Kiosk 15 days with no official value"]
    expect figure(tab, "Days to review") == "20 in 1 stretch"
    tab.click("IVA in Kiosk")
    expect tab.address() == pair_address(kiosk)

    team.enter_official(kiosk.rate, "2026-12-01", 15)
    tab.visit("/")
    expect tab.count(css(".unofficial")) == 0
  })
}
