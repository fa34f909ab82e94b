// Correcting a case's day, as an analyst does it on the screen.
import test_tabs { BrowserTab, css }
import server/scenarios
import server/scenarios { becomes_true, kill, start }
import ./account { signed_in }
import ./main { play }
import ./people { invited }
import ./reading { figure, journal_entries, sheet_lines, stretch_address }
import ./team { Counter, Team, date }
import ./loads

with scenarios, test_tabs

// Fills in the form, and returns what it says would happen.
fn propose(tab: BrowserTab, day: Str, reason: Str = "The file says so.") -> Text {
  tab.click("Correct the day in Counter")
  tab.type("New day", day)
  tab.type("Reason", reason)
  tab.texts(css("dialog .effect")).join("")
}

fn found(tab: BrowserTab) -> List<Text> {
  tab.texts(css(".found-case hgroup p, .found-case strong, .found-case .badge"))
}

test "an analyst corrects a day from a search, and the overview and the journal follow" {
  play(() => {
    team = Team()
    calculator = team.add_cases().iva.calculator
    tab = team.ana.open_tab("/cases?folio=A5")
    expect propose(tab, "2027-02-14") == "No check would be removed."
    tab.click("Save")
    expect found(tab) == ["Folio A5, on 14 Feb 2027", "Unchecked", "Unchecked"]
    expect tab.count(css("dialog")) == 0

    tab.visit("/")
    expect figure(tab, "Cases to check") == "6 once for each rate"
    expect figure(tab, "Days to review") == "26 in 2 stretches"
    tab.visit("/journal?calculator={calculator}")
    expect tab.texts(css(".deed"))[0]
      == "ana corrected the day of folio A5 from 21 Feb 2027 to 14 Feb 2027."
    expect tab.texts(css("blockquote")) == ["The file says so."]
  })
}

test "the form says how many checks would be removed" {
  play(() => {
    team = Team()
    Counter { iva, uma } = team.add_cases()
    team.check(iva, "A3", :refund(120.50))
    team.check(uma, "A3", :charge(30))
    tab = team.ana.open_tab("/cases?folio=A3")
    expect propose(tab, "2027-02-25") == "2 checks would be removed."
    tab.click("Cancel")

    expect propose(tab, "2027-02-13") == "No check would be removed."
    tab.click("Save")
    expect found(tab) == ["Folio A3, on 13 Feb 2027", "Refund $120.50", "Charge $30.00"]
    expect propose(tab, "2027-02-18") == "1 check would be removed."
    tab.click("Save")
    expect propose(tab, "2027-02-12") == "No check would be removed."
    tab.click("Save")
    expect found(tab) == ["Folio A3, on 12 Feb 2027", "Refund $120.50", "Unchecked"]
  })
}

test "the form says if a check would lapse, or a day would reopen" {
  play(() => {
    team = Team()
    iva = team.add_reviewed_cases().iva
    team.move_installation(iva, "2027-02-21", "2027-02-25")
    team.review(iva, "2027-02-22", "2027-02-24")
    expect propose(team.ana.open_tab("/cases?folio=A3"), "2027-02-23")
      == "No check would be removed. 1 check would lapse, being older than the new day's values. 1 reviewed day would reopen."
  })
}

test "one correction holds its day in one rate and reopens it in another" {
  play(() => {
    team = Team()
    Counter { iva, uma } = team.add_cases()
    team.check(iva, "A3", :refund(120.50))
    team.check(uma, "A3", :charge(30))
    team.move_installation(iva, "2027-02-21", "2027-02-25")
    team.move_installation(uma, "2027-02-16", "2027-02-25")
    team.review(uma, "2027-02-22", "2027-02-24")
    tab = team.ana.open_tab("/cases?folio=A3")
    expect propose(tab, "2027-02-23")
      == "No check would be removed. 2 checks would lapse, being older than the new day's values. 1 day would be held for review. 1 reviewed day would reopen."
    tab.click("Save")

    expect team.stretches(iva)[1] == "23 Feb 2027: 15% for 16%, held"
    expect team.stretches(uma)[2] == "23 Feb 2027: 100% for 110%, reopened"
    for (pair, check) in [(iva, "Refund $120.50"), (uma, "Charge $30.00")] {
      tab.visit(stretch_address(pair, "2027-02-23"))
      expect tab.texts(css(".deed"))[0]
        == "ana corrected the day of folio A3 from 12 Feb 2027 to 23 Feb 2027."
      expect tab.texts(css(".cases tbody tr"))[0].starts_with("A3 23 Feb 2027 Lapsed {check}")
    }
  })
}

// ## A check stays in sight

test "a refund that arrives lapsed holds its day, even once that day is right" {
  play(() => {
    team = Team()
    iva = team.add_cases().iva
    team.check(iva, "A3", :refund(120.50))
    team.move_installation(iva, "2027-02-21", "2027-02-25")
    tab = team.ana.open_tab("/cases?folio=A3")
    expect propose(tab, "2027-02-23")
      == "No check would be removed. 1 check would lapse, being older than the new day's values. 1 day would be held for review."
    tab.click("Save")
    team.move_installation(iva, "2027-02-25", "2027-02-21")
    for _ in 0..2 {
      expect team.stretches(iva)
        == ["1 – 20 Feb 2027: 15% for 16%, unreviewed", "23 Feb 2027: 16% for 16%, held"]
      tab.visit("/cases?folio=A3")
      expect tab.texts(css(".found-case .badge, .found-case del")) == ["Lapsed", "Refund $120.50"]

      tab.click("IVA")
      expect tab.texts(css(".standing .badge")) == ["To review", "No longer wrong"]
      expect tab.texts(css(".deed, blockquote")) == [
        "ana corrected the day of folio A3 from 12 Feb 2027 to 23 Feb 2027.",
        "The file says so.",
      ]
      expect tab.is_visible(
        "A case was corrected to this day and its check lapsed, so the day is held until an analyst reviews it."
      )
      expect tab.texts(css(".cases tbody tr"))[0]
        .starts_with("A3 23 Feb 2027 Lapsed Refund $120.50")
      expect sheet_lines(team.dev, "cases")
        .has("A3,Counter,2027-02-23,IVA,16,16,lapsed,,ana,2027-03-01")
      expect sheet_lines(team.dev, "stretches").has(
        "IVA,Counter,2027-02-23,2027-02-23,1,16,16,percent,no,to review,ana,2027-03-01,The file says so."
      )

      tab.visit("/")
      expect figure(tab, "Cases to check") == "3 once for each rate"
      expect figure(tab, "Days to review") == "27 in 3 stretches"
      kill()
      start([])
    }

    expect team.review(iva, "2027-02-23", "2027-02-23") fails e and e.message.contains("1 case is")
    team.check(iva, "A3", :no_change)
    team.review(iva, "2027-02-23", "2027-02-23")
  })
}

test "an analyst's own edits don't hide a refund that arrived lapsed" {
  play(() => {
    team = Team()
    iva = team.add_cases().iva
    team.check(iva, "A3", :refund(120.50))
    team.move_official(iva.rate, "2027-02-01", "2027-01-25")
    team.correct_day("A3", "2027-01-27")
    team.move_official(iva.rate, "2027-01-25", "2027-02-01")
    expect team.stretches(iva)
      == ["27 Jan 2027: 15% for 15%, held", "1 – 20 Feb 2027: 15% for 16%, unreviewed"]
    expect team.cases_at(iva, "2027-01-27") == ["A3 lapsed refund 120.50"]
  })
}

test "a refund doesn't go to a day that isn't listed, and the form counts it as removed" {
  play(() => {
    team = Team()
    iva = team.add_cases().iva
    _ = team.check_rest(iva, "2027-02-01")
    team.review(iva, "2027-02-01", "2027-02-20")
    team.move_official(iva.rate, "2027-02-01", "2027-02-05")
    team.check(iva, "A2", :refund(30))
    tab = team.ana.open_tab("/cases?folio=A2")
    expect propose(tab, "2027-02-03") == "No check would be removed."
    tab.click("Cancel")

    expect propose(tab, "2027-01-30") == "1 check would be removed."
    tab.click("Save")
    expect team.stretches(iva)
      == ["1 – 4 Feb 2027: 15% for 15%, reopened", "5 – 20 Feb 2027: 15% for 16%, reviewed"]
    team.correct_day("A2", "2027-02-01")
    expect team.cases_at(iva, "2027-02-01") == ["A2 unchecked"]
  })
}

// ## Refusals

test "the form refuses a day that hasn't come, the same day, or no reason" {
  play(() => {
    team = Team()
    _ = team.add_cases()
    (tab, earlier) = (team.ana.open_tab("/cases?folio=A3"), journal_entries(team.dev))
    (day, reason, why) = each(
      ("2027-03-02", "A typo.", "2 Mar 2027 hasn't come."),
      ("2027-02-12", "A typo.", "The case already has this day."),
      ("1969-12-31", "A typo.", "Enter a date from 1970 to 2099."),
      ("2027-02-13", " ", "Say a few words, in up to 1,000 characters."),
    )

    _ = propose(tab, day, reason: reason)
    tab.click("Save")
    expect tab.texts(css(".field-error")) == [why] and journal_entries(team.dev) == earlier
  })
}

test "a correction is stopped if the case is corrected while the form is open" {
  play(() => {
    (team, (bo, _)) = (Team(), invited("bo", :analyst))
    _ = team.add_cases()
    tab = bo.open_tab("/cases?folio=A3")
    _ = propose(tab, "2027-02-14")
    team.correct_day("A3", "2027-02-13")
    expect becomes_true(1m, () => tab.is_visible("Counter, 13 Feb 2027"))
    tab.click("Save")
    expect team.placement("A3").day == date("2027-02-13")
  })
}

test "a correction is refused if the case is withdrawn while the form is open" {
  play(() => {
    team = Team()
    calculator = team.add_cases().iva.calculator
    tab = team.ana.open_tab("/cases?folio=A3")
    _ = propose(tab, "2027-02-14")
    team.ana.send(Server.loads.withdraw(team.last_load(calculator), "The wrong file."))
    expect becomes_true(1m, () => found(tab).is_empty())
    tab.click("Save")
    expect tab.is_visible("That case has been corrected or withdrawn since you saw it.")
  })
}

test "nobody else is offered a correction" {
  play(() => {
    team = Team()
    _ = team.add_cases()
    for client in [team.dev, invited("vera").0, signed_in("admin")] {
      tab = client.open_tab("/cases?folio=A3")
      expect found(tab).size == 3 and tab.count(css(".found-case button")) == 0
    }
  })
}
