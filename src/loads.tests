import calls { Seen }
import tasks
import test_tabs { BrowserTab, css }
import server/scenarios
import server/scenarios { kill, start }
import ./main { play }
import ./previews { LoadEffect }
import ./reading { entry_line, figure, journal_entries }
import ./state { Pair }
import ./team { Counter, Team, five_cases, file_of }
import ./checks
import ./cases

with scenarios

test "loading the same file again finds nothing new, and adds no entry" {
  play(() => {
    team = Team()
    calculator = team.add_cases().iva.calculator
    before = journal_entries(team.ana)
    expect entry_line(before[0]) == "dev loaded 5 cases, of 31 Jan – 21 Feb 2027"
    kill()
    start([])

    plain = file_of(five_cases)
    quoted = "\u{feff}\"{plain.replace(",", "\",\"").replace("\n", "\"\r\n\"")}\"\r\n"
    for file in [plain, quoted] {
      expect team.dev.send(Server.previews.load(calculator, file)) == LoadEffect {}
      expect team.dev.send(Server.loads.add(calculator, file)) == 0
    }

    expect journal_entries(team.ana) == before
  })
}

test "a file with a bad line saves nothing" {
  play(() => {
    team = Team()
    calculator = team.add_cases().iva.calculator
    line = each("a3,2027-02-13", "A7,2027-03-02", "A7,2027-02-30")
    expect team.load(calculator, ["A6,2027-02-02", line]) fails e
      and e.message.starts_with("Line 3: ")
    expect team.load(calculator, ["A6,2027-02-03"]) == 1
  })
}

test "a line of just a comma or just spaces refuses the file" {
  play(() => {
    team = Team()
    calculator = team.add_cases().iva.calculator
    (line, refusal) = each(
      (",", "Line 3: A folio has 1 to 40 characters."),
      ("   ", "Line 3: It needs just a folio and a day."),
    )
    expect team.load(calculator, ["B1,2027-02-12", line]) fails e and e.message == refusal
    expect team.dev.send(Server.cases.search("B1")).is_empty()
  })
}

test "another calculator can have its own A3, and an analyst can't load a file" {
  play(() => {
    team = Team()
    _ = team.add_cases()
    kiosk = team.add_calculator("Kiosk")
    expect team.ana.send(Server.loads.add(kiosk, file_of(["A3,2027-02-13"]))) fails e
      and e.kind is :forbidden
    expect team.load(kiosk, ["A3,2027-02-13"]) == 1
  })
}

test "a new case reopens its day wherever that's reviewed in its calculator, and names its load" {
  play(() => {
    team = Team()
    iva = team.add_counter()
    uma = team.add_uma(iva.calculator)
    kiosk = Pair { ..iva, calculator: team.add_calculator("Kiosk") }
    team.install(kiosk, "2027-02-12", 15)
    team.review(kiosk, "2027-02-12", "2027-02-12")
    team.review(iva, "2027-02-01", "2027-02-19")
    team.review(uma, "2027-02-10", "2027-02-15")

    lines: List<Text> = ["B1,2027-02-12", "B2,2027-02-12", "B3,2027-02-20", "B4,2027-02-25"]
    expect team.dev.send(Server.previews.load(iva.calculator, file_of(lines)))
      == LoadEffect { new_cases: 4, reopened: 2 }
    expect team.load(iva.calculator, lines) == 4

    // This finds the day reopened already.
    expect team.load(iva.calculator, ["B5,2027-02-12"]) == 1
    expect team.stretches(iva) == [
      "1 – 11 Feb 2027: 15% for 16%, reviewed",
      "12 Feb 2027: 15% for 16%, reopened",
      "13 – 19 Feb 2027: 15% for 16%, reviewed",
      "20 Feb 2027: 15% for 16%, unreviewed",
    ]
    expect team.stretches(kiosk)[0] == "12 Feb 2027: 15% for 16%, reviewed"
    for pair in [iva, uma] {
      story = team.story_of(pair, "2027-02-12")
      expect story.size == 2 and story[0] == "loaded 4 cases, of 12 – 25 Feb 2027"
    }
  })
}

test "when two files that put one folio on two days race, just one is loaded" {
  set_time_limit(2m)
  play(() => {
    simulate(only: [], () => {
      team = Team()
      calculator = team.add_calculator("Counter")
      replies = tasks.map_index(2, i => {
        team.dev.post_call(Server.loads.add(calculator, file_of([
          "B{i},2027-02-01",
          "A1,2027-02-1{i}",
        ])))
      })

      expect replies.map(it => it.status()).sorted() == [200, 400]
      expect team.load(calculator, ["B0,2027-02-01", "B1,2027-02-01"]) == 1
    })
  })
}

test "withdrawing a load removes its cases, and the days that it reopened stay so" {
  play(() => {
    team = Team()
    Counter { iva, uma } = team.add_reviewed_cases()
    team.check(uma, "A3", :no_change)
    team.review(uma, "2027-02-10", "2027-02-15")
    entry_count = journal_entries(team.ana).size
    expect team.load(iva.calculator, ["B1,2027-02-12", "B2,2027-02-25", "A3,2027-02-12"]) == 2
    expect team.cases_at(iva, "2027-02-12") == ["A3 refund 120.50", "B1 unchecked"]
    expect team.cases_at(uma, "2027-02-12") == ["A3 no change", "B1 unchecked"]
    expect team.cases_to_check() == 2 and journal_entries(team.ana).size == entry_count + 1

    (number, stretches) =
      (team.last_load(iva.calculator), team.stretches(iva) + team.stretches(uma))
    withdrawal = Server.loads.withdraw(number, "The wrong file.")
    expect team.dev.send(withdrawal) fails e and e.kind is :forbidden
    team.ana.send(withdrawal)
    expect team.ana.send(withdrawal) fails e and e.message.contains("already been withdrawn")
    expect entry_line(journal_entries(team.ana)[0])
      == "ana withdrew load #{number}, which had 2 cases, of 12 – 25 Feb 2027: The wrong file."
    expect team.cases_to_check() == 0 and team.stretches(iva) + team.stretches(uma) == stretches
    expect team.cases_at(iva, "2027-02-12") == ["A3 refund 120.50"]
    for pair in [iva, uma] { team.review(pair, "2027-02-12", "2027-02-12") }
  })
}

test "a withdrawn case's checks go with it, so they hold no day and don't come back" {
  play(() => {
    team = Team()
    iva = team.add_cases().iva
    team.check(iva, "A3", :refund(1))
    _ = team.check_rest(iva, "2027-02-01")
    seen = Seen.of(team.case(iva, "A3"))
    team.ana.send(Server.loads.withdraw(team.last_load(iva.calculator), "The wrong file."))
    expect team.ana.send(Server.checks.check(seen, :no_change)) fails e
      and e.message.contains("withdrawn")

    expect team.load(iva.calculator, five_cases) == 5
    expect team.cases_at(iva, "2027-02-01") == ["A2 unchecked", "A3 unchecked", "A4 unchecked"]
    team.move_official(iva.rate, "2027-02-01", "2027-02-21")
    expect team.stretches(iva).is_empty()
  })
}

test "withdrawing a load removes a case that a later file had too, until that's loaded again" {
  play(() => {
    team = Team()
    iva = team.add_cases().iva
    first_load = team.last_load(iva.calculator)
    second_file: List<Text> = ["A3,2027-02-12", "B1,2027-02-13"]
    expect team.load(iva.calculator, second_file) == 1
    team.check(iva, "A3", :refund(120.50))
    team.ana.send(Server.loads.withdraw(first_load, "The wrong file."))
    expect team.cases_at(iva, "2027-02-01") == ["B1 unchecked"] and team.cases_to_check() == 2

    expect team.load(iva.calculator, second_file) == 1
    expect team.cases_at(iva, "2027-02-01") == ["A3 unchecked", "B1 unchecked"]
  })
}

// ## On the screen

fn choose_file(tab: BrowserTab, contents: [u8]) {
  tab.add_file("cases.csv", "text/csv", contents)
  tab.type(css("input[type=file]"), "cases.csv")
}

test "the form says what a file would do, and an analyst can withdraw its load" with test_tabs {
  play(() => {
    team = Team()
    Counter { iva, uma } = team.add_reviewed_cases()
    team.check(uma, "A3", :no_change)
    team.review(uma, "2027-02-10", "2027-02-15")

    tab = team.dev.open_tab("/calculators/{iva.calculator}")
    tab.click("Load cases")
    choose_file(tab, "\u{feff}Folio,Day\r\n\"B1\",2027-02-12\r\nB2,2027-02-25\r\nA1,2027-01-31\r\n")
    expect tab.texts(css(".effect")) == ["2 cases are new, and 2 reviewed days would reopen."]
    tab.click("Load")
    number = team.last_load(iva.calculator)
    expect tab.texts(css(".loads tbody tr"))[0]
      .starts_with("#{number} 2 12 – 25 Feb 2027 dev, 1 Mar 2027")
    expect not tab.is_visible("Withdraw load #{number}")

    anas = team.ana.open_tab("/calculators/{iva.calculator}")
    expect not anas.is_visible("Load cases")
    expect figure(team.ana.open_tab("/"), "Days to review") == "2 in 2 stretches"
    anas.click("Withdraw load #{number}")
    anas.type("Reason", "The wrong file.")
    anas.click("Withdraw")
    expect anas.texts(css(".loads tbody td:first-child")).map(it => it.contains("Withdrawn"))
      == [true, false]
    expect team.cases_to_check() == 0
  })
}

test "the form names a file's first bad line, until another file is chosen" with test_tabs {
  play(() => {
    team = Team()
    tab = team.dev.open_tab("/calculators/{team.add_calculator("Counter")}")
    expect tab.is_visible("No cases have been loaded. A developer does that.")
    tab.click("Load cases")
    latin_n: List<u8> = [0xd1]
    choose_file(tab, concat(["Folio,Day\nA1,2027-02-01\n", latin_n, "2,2027-02-01"]))
    expect tab.has_text(css(".effect"), "Line 3: Save the file as CSV in UTF-8.")
      and tab.is_disabled("Load")

    choose_file(tab, "Folio,Day\nA1,2027-02-01")
    expect tab.texts(css(".effect")) == ["1 case is new, and 0 reviewed days would reopen."]
  })
}
