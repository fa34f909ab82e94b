import test_tabs { css }
import server/scenarios
import ./main { play }
import ./people { invited }
import ./rates { RateDetails }
import ./reading { journal_entries }
import ./team { Team, date }

with scenarios

test "the list has each rate's value today, and its next" {
  play(() => {
    team = Team()
    iva = team.add_rate("IVA")
    team.enter_official(iva, "2027-04-01", 19)
    team.enter_official(iva, "2027-03-02", 18)
    team.enter_official(iva, "2027-03-01", 17)
    team.enter_official(iva, "2010-01-01", 16)
    listed = copy team.dev.send(Server.rates.list())[0]
    expect listed.current?.value == 17 and listed.next?.value == 18
  })
}

test "an entry or a correction can't overwrite another value" {
  play(() => {
    team = Team()
    iva = team.add_rate("IVA")
    team.enter_official(iva, "2027-01-01", 16)
    team.enter_official(iva, "2027-02-01", 17)
    clash = "A value already takes effect on 1 Jan 2027. Correct that one instead."
    expect team.enter_official(iva, "2027-01-01", 18) fails e and e.message == clash

    was = team.official_from(iva, "2027-02-01")
    moved = Edit.of(was, OfficialValue { ..was, from: date("2027-01-01") })
    expect team.ana.send(Server.official.correct(iva, was.from, moved, "Typo")) fails e
      and e.message == clash
  })
}

test "a value can't have been announced tomorrow" {
  play(() => {
    team = Team()
    iva = team.add_rate("IVA")
    expect team.enter_official(iva, "2027-04-01", 17, announced: "2027-03-02") fails e
      and e.field == "announced"
    team.enter_official(iva, "2027-04-01", 17, announced: "2027-03-01")
  })
}

test "a value that has changed can't be corrected or withdrawn from a screen that's behind" {
  play(() => {
    team = Team()
    iva = team.add_rate("IVA")
    team.enter_official(iva, "2027-01-01", 16)
    was = team.official_from(iva, "2027-01-01")
    team.correct_official(iva, "2027-01-01", 17)

    correction = Server.official.correct(
      iva,
      was.from,
      Edit.of(was, OfficialValue { ..was, value: 8 }),
      "Typo",
    )
    withdrawal = Server.official.withdraw(iva, Seen.of(was), "Typo")
    expect team.ana.send(correction) fails e and e.code == "changed_elsewhere"
    expect team.ana.send(withdrawal) fails e and e.code == "changed_elsewhere"

    team.withdraw_official(iva, "2027-01-01")
    expect team.ana.send(correction) fails e and e.message.contains("moved or withdrawn")
  })
}

test "only an analyst can enter, correct or withdraw a value" {
  play(() => {
    (team, (other, _)) = (Team(), invited("bo", each(:developer, :viewer, :admin)))
    iva = team.add_rate("IVA")
    team.enter_official(iva, "2027-01-01", 16)
    intruders = Team { ana: other, dev: team.dev }
    expect intruders.enter_official(iva, "2027-02-01", 8) fails e and e.kind is :forbidden
    expect intruders.correct_official(iva, "2027-01-01", 8) fails e and e.kind is :forbidden
    expect intruders.withdraw_official(iva, "2027-01-01") fails e and e.kind is :forbidden
  })
}

test "a rate's unit can change only until it has a value" {
  play(() => {
    team = Team()
    uma = team.add_rate("UMA")
    (percent, pesos) = (RateDetails { name: "UMA" }, RateDetails { name: "UMA", unit: :pesos })
    _ = team.ana.send(Server.rates.update(uma, Edit.of(percent, pesos)))
    team.enter_official(uma, "2025-02-01", 113.14)
    expect team.ana.send(Server.rates.update(uma, Edit.of(pesos, percent))) fails e
      and e.field == "unit"
  })
}

test "the journal keeps what a correction replaced" {
  play(() => {
    team = Team()
    iva = team.add_rate("IVA")
    team.enter_official(iva, "2027-01-01", 16, announced: "2027-01-09")
    team.correct_official(iva, "2027-01-01", 17)
    team.withdraw_official(iva, "2027-01-01")
    changes = journal_entries(team.dev)
    terms = "from 1 Jan 2027 (announced 9 Jan 2027)"
    expect changes[..3].map(change => "{change.deed}: {change.note}") == [
      "withdrew the official value 17% {terms}: A mistake.",
      "corrected the official value to 17% {terms}. It had been 16% {terms}: An erratum.",
      "entered the official value 16% {terms}: ",
    ]
  })
}

// ## Through the page

test "an analyst enters a value that was announced late, corrects it and withdraws it"
    with test_tabs {
  play(() => {
    team = Team()
    uma = team.add_rate("UMA", unit: :pesos)
    team.enter_official(uma, "2027-06-01", 130)
    tab = team.ana.open_tab("/rates/{uma}")
    rows = css(".official-values tbody tr")

    tab.click("Enter a value")
    tab.type("Value", "1,120.5")
    tab.type("Takes effect on", "2027-02-01")
    tab.type("Announced on", "2027-02-13")
    tab.type("Source", "DOF")
    tab.click("Save")
    expect tab.texts(rows)
      == ["1 Jun 2027 Coming $130.00", "1 Feb 2027 In force $1,120.50 13 Feb 2027 12 days late DOF"]

    tab.click("Correct the value from 1 Feb 2027")
    expect tab.value("Value") == "1120.5"
    tab.type("Takes effect on", "2027-02-13")
    tab.type("Reason", "I misread the decree.")
    tab.click("Save")
    expect tab.texts(rows)[1] == "13 Feb 2027 In force $1,120.50 13 Feb 2027 DOF"

    tab.click("Withdraw the value from 1 Jun 2027")
    tab.type("Reason", "It was only a draft.")
    tab.click("Withdraw")
    expect tab.count(rows) == 1

    tab.click("Rates")
    expect tab.texts(css("tbody tr")) == ["UMA $1,120.50 13 Feb 2027 Not in use 0"]
  })
}

test "a correction to the source doesn't undo another analyst's correction to the value"
    with test_tabs {
  play(() => {
    team = Team()
    iva = team.add_rate("IVA")
    team.enter_official(iva, "2027-01-01", 16)
    tab = invited("bo", :analyst).0.open_tab("/rates/{iva}")
    tab.click("Correct the value from 1 Jan 2027")
    tab.type("Source", "DOF")
    tab.type("Reason", "It had no source.")
    team.correct_official(iva, "2027-01-01", 17)
    scenarios.wait(5s)
    tab.click("Save")
    expect team.official_from(iva, "2027-01-01").source == ""

    tab.click("Save")
    expect team.official_from(iva, "2027-01-01")
      == OfficialValue { from: date("2027-01-01"), value: 17, source: "DOF" }
  })
}

test "a limit of 1500 can be corrected by changing one digit" with test_tabs {
  play(() => {
    team = Team()
    limit = team.add_rate("Limit", unit: :pesos)
    team.enter_official(limit, "2027-01-01", 1_500)
    tab = team.ana.open_tab("/rates/{limit}")
    tab.click("Correct the value from 1 Jan 2027")
    tab.type("Value", tab.value("Value").replace("5", "6"))
    tab.type("Reason", "A typo.")
    tab.click("Save")
    expect team.official_from(limit, "2027-01-01").value == 1_600
  })
}

test "a mistyped value or year is explained, and isn't saved" with test_tabs {
  play(() => {
    team = Team()
    iva = team.add_rate("IVA")
    tab = team.ana.open_tab("/rates/{iva}")
    tab.click("Enter a value")
    tab.type("Value", "-1")
    tab.type("Takes effect on", "2207-01-01")
    tab.click("Save")
    expect tab.is_visible("Enter a number from 0 to under a trillion.")
    expect tab.is_visible("Enter a date from 1970 to 2099.")

    tab.type("Takes effect on", "2027-01-01")
    for typo in ["1,5", "16.0000001", "sixteen"] {
      tab.type("Value", typo)
      tab.click("Save")
      expect team.ana.send(Server.rates.one(iva)).values.is_empty()
    }
  })
}

test "a developer sees the values, but no way to change them" with test_tabs {
  play(() => {
    team = Team()
    iva = team.add_rate("IVA")
    team.enter_official(iva, "2027-01-01", 16)
    tab = team.dev.open_tab("/rates/{iva}")
    expect tab.is_visible("16%")
    for button in ["Enter a value", "Edit details", "Correct the value from 1 Jan 2027"] {
      expect not tab.is_visible(button)
    }
  })
}
