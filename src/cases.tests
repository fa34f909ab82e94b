import calls { Seen }
import test_tabs { css }
import server/scenarios
import server/scenarios { anonymous, kill, start }
import ./main { play }
import ./people { invited }
import ./reading { sheet_lines }
import ./team { Counter, Team, date, file_of }
import ./corrections
import ./loads
import ./checks

with scenarios

test "a search gives each calculator and day that has the folio, and each rate that affects it" {
  play(() => {
    (team, (vera, _)) = (Team(), invited("vera"))
    _ = team.add_cases()
    _ = team.load(team.add_calculator("Annex"), ["a3,2027-02-13", "A30,2027-02-13"])
    kill()
    start([])

    search = vera.send(Server.cases.search(" a3 "))
    expect search.map(it => "{it.folio} {it.calculator.name} {it.day}")
      == ["a3 Annex 2027-02-13", "A3 Counter 2027-02-12"]
    expect search[0].rates.is_empty()
    expect search[1].rates.map(it => (it.rate.name, it.case.check))
      == [("IVA", none), ("UMA", none)]
    expect vera.send(Server.cases.search("A1")).map(it => it.rates.size) == [0]
    expect vera.send(Server.cases.search(each("", " ", "A", "A".repeat(50_000)))).is_empty()
  })
}

test "the cases' spreadsheet has a line for each affected case and rate" {
  play(() => {
    team = Team()
    iva = team.add_reviewed_cases().iva
    team.move_official(iva.rate, "2027-02-01", "2027-02-05")
    _ = team.load(iva.calculator, ["007,2027-02-02", "=B1,2027-02-02"])
    expect sheet_lines(team.dev, "cases") == [
      "Folio,Calculator,Day,Rate,Used,Official,Outcome,Amount,Checked by,Checked on",
      "A2,Counter,2027-02-01,IVA,15,15,lapsed,,ana,2027-03-01",
      "'007,Counter,2027-02-02,IVA,15,15,unchecked,,,",
      "'=B1,Counter,2027-02-02,IVA,15,15,unchecked,,,",
      "A3,Counter,2027-02-12,IVA,15,16,refund,120.50,ana,2027-03-01",
      "A4,Counter,2027-02-20,IVA,15,16,no change,,ana,2027-03-01",
      "A3,Counter,2027-02-12,UMA,100,110,unchecked,,,",
    ]
    expect anonymous().get("/cases.csv").status() == 401
  })
}

test "a stretch's cases come a page at a time, by day and then folio" {
  play(() => {
    team = Team()
    iva = team.add_cases().iva
    _ = team.load(iva.calculator, ["b1,2027-02-12", "C1,2027-02-02"])
    pages = [1, 2, 3, 9].map(page => {
      found = team.dev.send(Server.cases.in_stretch(iva, date("2027-02-20"), Query {
        page,
        page_size: 2,
      }))

      found.rows.map(it => it.folio).join(" ")
    })

    expect pages == ["A2 C1", "A3 b1", "A4", "A4"]
  })
}

test "someone who may not work on cases in some way is told who may" {
  play(() => {
    team = Team()
    iva = team.add_cases().iva
    (case, placement) = (Seen.of(team.case(iva, "A3")), Seen.of(team.placement("A3")))
    correction = Server.corrections.correct_day(placement, date("2027-02-13"), "A typo.")
    withdrawal = Server.loads.withdraw(team.last_load(iva.calculator), "The wrong file.")
    refusal = "Only an analyst can check a case, correct its day, or withdraw a load."
    expect team.dev.send(Server.checks.check(case, :no_change)) fails e and e.message == refusal
    expect team.dev.send(correction) fails e and e.message == refusal
    expect team.dev.send(withdrawal) fails e and e.message == refusal
    expect team.ana.send(Server.loads.add(iva.calculator, file_of(["B1,2027-02-12"]))) fails e
      and e.message == "Only a developer can load cases."
  })
}

test "a viewer looks up a folio, and an analyst can check it there" with test_tabs {
  play(() => {
    (team, (vera, _)) = (Team(), invited("vera"))
    uma = team.add_cases().uma
    tab = vera.open_tab("/")
    tab.click("Cases")
    tab.type("Folio", " a3 ")
    expect tab.texts(css(".found-case hgroup")) == ["Counter Folio A3, on 12 Feb 2027"]
    expect tab.texts(css(".found-case li")) == [
      "IVA Used: 15%. Official: 16%. Unchecked",
      "UMA Used: $100.00. Official: $110.00. Unchecked",
    ]
    tab.type("Folio", "A1")
    expect tab.texts(css(".found-case")) == ["Counter Folio A1, on 31 Jan 2027 No rate affects it."]
    tab.type("Folio", "A9")
    expect tab.is_visible("No calculator has that folio.")

    anas = team.ana.open_tab("/cases?folio=A3")
    anas.click("Check UMA in Counter")
    anas.type("Outcome", "Charge")
    anas.type("Amount", "7.5")
    anas.click("Save")
    expect team.cases_at(uma, "2027-02-12") == ["A3 charge 7.50"]
    expect anas.texts(css(".found-case li strong")) == ["Charge $7.50"]
  })
}
