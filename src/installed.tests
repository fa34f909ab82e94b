import test_tabs { css }
import server/scenarios
import server/scenarios { wait }
import ./main { play }
import ./people { invited }
import ./reading { journal_entries, pair_address }
import ./roles { Role }
import ./team { Team, date }

with scenarios

test "the days between the effective date and the installation are wrong" {
  play(() => {
    team = Team()
    pair = team.add_pair()
    team.enter_official(pair.rate, "2027-01-01", 17)
    team.install(pair, "2027-01-15", 17.00)
    expect team.stretches(pair) == ["1 – 14 Jan 2027: 16% for 17%, unreviewed"]
  })
}

test "a value that's installed early is wrong too, and so is a mistyped one" {
  play(() => {
    team = Team()
    pair = team.add_pair()
    team.enter_official(pair.rate, "2027-01-01", 17)
    team.install(pair, "2026-12-30", 17)
    team.install(pair, "2027-02-10", 17.000001)
    team.install(pair, "2027-02-11", 17)
    expect team.stretches(pair) == [
      "30 – 31 Dec 2026: 17% for 16%, unreviewed",
      "10 Feb 2027: 17.000001% for 17%, unreviewed",
    ]
  })
}

test "a coming value makes a calculator wrong at midnight in Mexico City, and each day after" {
  play(() => {
    team = Team()
    pair = team.add_pair()
    team.enter_official(pair.rate, "2027-03-02", 17)
    wait(20h)  // It's already 2 March in UTC.
    expect team.stretches(pair).is_empty()
    wait(1h)
    expect team.stretches(pair) == ["2 Mar 2027: 16% for 17%, unreviewed"]
    wait(24h)
    expect team.stretches(pair) == ["2 – 3 Mar 2027: 16% for 17%, unreviewed"]
  })
}

test "a day isn't wrong before there's an official value, or once the calculator has stopped" {
  play(() => {
    team = Team()
    pair = team.add_pair()
    team.install(pair, "2025-06-01", 15)
    team.enter_official(pair.rate, "2027-01-01", 17)
    stop = Installation { from: date("2027-01-04"), in_use: :stopped }
    team.dev.send(Server.installed.record(pair, Seen.of(:percent), stop, none))
    expect team.stretches(pair) == ["1 – 3 Jan 2027: 16% for 17%, unreviewed"]
  })
}

test "an installation can't be dated tomorrow, or overwrite another" {
  play(() => {
    team = Team()
    pair = team.add_pair()
    expect team.install(pair, "2027-03-02", 17) fails e and e.message.contains("hasn't come")
    team.install(pair, "2027-03-01", 17)
    expect team.install(pair, "2027-03-01", 18) fails e and e.message.contains("already an install")
    expect team.move_installation(pair, "2027-03-01", "2027-03-02") fails e
      and e.message.contains("hasn't come")
    expect team.move_installation(pair, "2027-03-01", "2026-01-01") fails e
      and e.message.contains("already an")
  })
}

test "an installation that has changed can't be corrected or withdrawn from a screen that's behind" {
  play(() => {
    team = Team()
    pair = team.add_pair()
    was = team.installation_from(pair, "2026-01-01")
    change = Edit.of(was, Installation { ..was, in_use: :using(8) })
    _ = team.dev.send(Server.installed.correct(pair, was.from, change, "Typo"))

    stale = Edit.of(was, Installation { ..was, release: "1.0" })
    expect team.dev.send(Server.installed.correct(pair, was.from, stale, "Typo")) fails e
      and e.code == "changed_elsewhere"
    expect team.dev.send(Server.installed.withdraw(pair, Seen.of(was), "Typo")) fails e
      and e.code == "changed_elsewhere"
  })
}

test "only a developer can record, correct or withdraw an installation" {
  play(() => {
    (team, (other, _)) = (Team(), invited("bo", each(:analyst, :viewer, :admin)))
    pair = team.add_pair()
    intruders = Team { ana: team.ana, dev: other }
    expect intruders.install(pair, "2027-02-01", 8) fails e and e.kind is :forbidden
    expect intruders.move_installation(pair, "2026-01-01", "2026-01-02") fails e
      and e.kind is :forbidden
    expect intruders.withdraw_installation(pair, "2026-01-01") fails e and e.kind is :forbidden
  })
}

test "a rate or a calculator that doesn't exist is refused" {
  play(() => {
    team = Team()
    real = team.add_pair()
    pair = each(Pair { ..real, rate: "none" }, Pair { ..real, calculator: "none" })
    expect team.install(pair, "2027-01-01", 16) fails e and e.kind is :not_found
    expect team.stretches(pair) fails e and e.kind is :not_found
  })
}

// ## Through the page

test "a developer records, corrects and withdraws, and the figures follow" with test_tabs {
  play(() => {
    team = Team()
    pair = team.add_pair()
    team.enter_official(pair.rate, "2027-02-01", 17)
    team.review(pair, "2027-02-01", "2027-02-04")
    tab = team.dev.open_tab(pair_address(pair))
    (figures, stretches) = (css(".stats dd"), css(".stretches tbody tr"))
    expect tab.texts(figures) == ["17%", "16%", "Wrong", "29", "25"]

    tab.click("Record an installation")
    expect tab.value("Value") == ""
    tab.type("Value", "17")
    tab.type("From", "2027-02-11")
    tab.type("Release", "v2.1")
    tab.click("Save")
    expect tab.texts(figures) == ["17%", "17%", "Right", "10", "6"]
    expect tab.texts(css(".installations tbody tr")) == ["11 Feb 2027 17% v2.1", "1 Jan 2026 16%"]
    expect tab.texts(stretches)
      == ["5 – 10 Feb 2027 6 16% 17% To review", "1 – 4 Feb 2027 4 16% 17% Reviewed"]

    tab.click("Correct the installation of 11 Feb 2027")
    expect tab.value("Value") == "17"
    tab.type("What happened", "It stopped using this rate")
    tab.type("From", "2027-02-04")
    tab.type("Reason", "It was switched off.")
    tab.click("Save")
    expect tab.texts(figures) == ["17%", "None", "Not in use", "3", "1"]
    expect tab.texts(stretches)[0] == "4 Feb 2027 1 None 17% Reopened No longer wrong"

    tab.click("Withdraw the installation of 4 Feb 2027")
    tab.type("Reason", "That was another calculator.")
    tab.click("Withdraw")
    expect tab.texts(figures) == ["17%", "16%", "Wrong", "29", "26"]
  })
}

test "an amount of any size can be typed just as a correction's form shows it" with test_tabs {
  set_time_limit(2m)
  play(() => {
    team = Team()
    pair = Pair { rate: team.add_rate("Limit", :pesos), calculator: team.add_calculator("Payroll") }
    address = pair_address(pair)
    (analyst, developer) = (team.ana.open_tab(address), team.dev.open_tab(address))
    digits = each(1, 15, 125, 9_999)
    for zeros in 0..=14 by 2 {
      (amount, day) = (Amount.units(digits * 10.pow(zeros)), date("2027-01-01").with_day(zeros + 1))
      team.enter_official(pair.rate, "{day}", amount)
      analyst.reload()
      analyst.click("Correct the value from {days.show(day)}")
      shown = analyst.value("Value")

      developer.click("Record an installation")
      developer.type("Value", shown)
      developer.type("From", "{day}")
      developer.click("Save")
      expect developer.texts(css(".field-error")) == []
      expect team.installation_from(pair, "{day}").in_use == :using(amount)

      developer.click("Correct the installation of {days.show(day)}")
      expect developer.value("Value") == shown
      developer.click("Cancel")
    }
  })
}

test "an installation is recorded once, whatever the network does" with test_tabs {
  play(() => {
    team = Team()
    pair = team.add_pair()
    tab = team.dev.open_tab(pair_address(pair))
    tab.click("Record an installation")
    tab.type("Value", "17")
    tab.type("From", "2027-02-11")
    tab.set_network(each(:lost_request(1), :lost_reply(1), :repeat(5s)))
    tab.click("Save")
    wait(45s)
    expect not tab.is_visible("Save")
    expect journal_entries(team.dev, rate: pair.rate, calculator: pair.calculator).size == 2
  })
}

test "each role is offered just its own history to change" with test_tabs {
  play(() => {
    role = each(Role.viewer, :developer, :analyst, :admin)
    pair = Team().add_pair()
    tab = invited("bo", role).0.open_tab(pair_address(pair))
    for button in ["Record an installation", "Withdraw the installation of 1 Jan 2026"] {
      expect tab.is_visible(button) == (role is :developer)
    }

    expect tab.is_visible("Enter a value") == (role is :analyst)
  })
}
