// Correcting a case's day, by requests to the server. corrections_on_screen.tests goes through the
// page.
import tasks
import server/scenarios
import server/scenarios { kill, start }
import ./account { signed_in }
import ./main { play }
import ./people { invited }
import ./reading { entry_line, journal_entries, sheet_lines }
import ./state { Tally }
import ./team { Counter, Team, date, five_cases }
import ./checks
import ./loads
import ./cases

with scenarios

test "the lists, counts, search and journal go by a case's new day, even after a restart" {
  play(() => {
    team = Team()
    Counter { iva, uma } = team.add_cases()
    earlier = journal_entries(team.dev, calculator: iva.calculator)
    team.correct_day("A5", "2027-02-14")
    for _ in 0..2 {
      expect team.cases_at(iva, "2027-02-01")
        == ["A2 unchecked", "A3 unchecked", "A5 unchecked", "A4 unchecked"]
      expect team.cases_at(uma, "2027-02-10") == ["A3 unchecked", "A5 unchecked"]
      expect team.cases_to_check() == 6
      expect team.stretches(iva) + team.stretches(uma) == [
        "1 – 20 Feb 2027: 15% for 16%, unreviewed",
        "10 – 15 Feb 2027: 100% for 110%, unreviewed",
      ]

      [found] = team.dev.send(Server.cases.search("A5")) else panic("there's one")
      expect found.day == date("2027-02-14")
      expect found.rates.map(it => (it.rate.name, it.case.check)) == [("IVA", none), ("UMA", none)]

      entries = journal_entries(team.dev, calculator: iva.calculator)
      expect entries[1..] == earlier
      expect entry_line(entries[0])
        == "ana corrected the day of folio A5 from 21 Feb 2027 to 14 Feb 2027: The file says so."
      kill()
      start([])
    }
  })
}

test "a case that's corrected to a right day is no longer affected" {
  play(() => {
    team = Team()
    _ = team.add_cases()
    team.correct_day("A3", each("2027-02-25", "2027-03-01", "1970-01-01"))
    expect team.dev.send(Server.cases.search("A3")).map(it => it.rates.size) == [0]
    expect team.cases_to_check() == 2 and sheet_lines(team.dev, "cases").size == 3
  })
}

test "a check goes with its case just while that rate's values are the same" {
  play(() => {
    (team, (bo, _)) = (Team(), invited("bo", :analyst))
    Counter { iva, uma } = team.add_cases()
    team.check(iva, "A3", :refund(120.50))
    team.check(uma, "A3", :charge(30))
    checks = [iva, uma].map(pair => team.case(pair, "A3").check)

    others = Team { ana: bo, dev: copy team.dev }
    others.correct_day("A3", "2027-02-13")
    expect [iva, uma].map(pair => team.case(pair, "A3").check) == checks

    others.correct_day("A3", "2027-02-18")
    expect team.page_at(iva, "2027-02-01").tally
      == Tally { cases: 3, checked: 1, to_refund: 120_50 }
    expect team.page_at(uma, "2027-02-10").tally == Tally { cases: 0 }

    others.correct_day("A3", "2027-02-12")
    expect team.case(iva, "A3").check == checks[0] and team.case(uma, "A3").check is none
    expect team.cases_to_check() == 3
  })
}

test "a one-step check goes with its case too" {
  play(() => {
    team = Team()
    iva = team.add_cases().iva
    _ = team.check_rest(iva, "2027-02-01")
    check = team.case(iva, "A4").check
    team.correct_day("A4", each("2027-02-19", "2027-02-12"))
    expect check?.outcome == :no_change and team.case(iva, "A4").check == check
    expect team.page_at(iva, "2027-02-01").tally == Tally { cases: 3, checked: 3 }
  })
}

test "a correction needs an analyst, a reason and another day that has come" {
  play(() => {
    (team, (vera, _)) = (Team(), invited("vera"))
    calculator = team.add_cases().iva.calculator
    (earlier, shown) = (journal_entries(team.dev, calculator: calculator), team.placement("A3"))
    expect team.correct_day("A3", "2027-03-02") fails e and e.message == "2 Mar 2027 hasn't come."
    expect team.correct_day("A3", "2027-02-12") fails e
      and e.message == "The case already has this day."

    correction = Server.corrections.correct_day(Seen.of(shown), date("2027-02-13"), "A typo.")
    for client in [team.dev, vera, signed_in("admin")] {
      expect client.send(correction) fails e and e.kind is :forbidden
    }

    expect journal_entries(team.dev, calculator: calculator) == earlier
      and team.placement("A3") == shown
  })
}

test "a correction from an old screen is refused, even if the case is back on that day" {
  play(() => {
    team = Team()
    calculator = team.add_cases().iva.calculator
    (seen, is_back) = (Seen.of(team.placement("A3")), each(false, true))
    if each(true, false) {
      team.correct_day("A3", "2027-02-13")
      if is_back { team.correct_day("A3", "2027-02-12") }
    } else {
      team.ana.send(Server.loads.withdraw(team.last_load(calculator), "The wrong file."))
      if is_back { _ = team.load(calculator, five_cases) }
    }

    earlier = journal_entries(team.dev, calculator: calculator)
    expect team.ana.send(
      Server.corrections.correct_day(seen, date("2027-02-14"), "A typo.")
    ) fails e and e.message == "That case has been corrected or withdrawn since you saw it."
    expect journal_entries(team.dev, calculator: calculator) == earlier
  })
}

test "when two analysts correct one case at once, the second is told" {
  set_time_limit(2m)
  play(() => {
    simulate(only: [], () => {
      (team, (bo, _)) = (Team(), invited("bo", :analyst))
      _ = team.add_cases()
      (seen, wanted) = (Seen.of(team.placement("A3")), [date("2027-02-13"), date("2027-02-14")])
      replies = tasks.map_index(2, i => match i {
        0 => team.ana.post_call(Server.corrections.correct_day(seen, wanted[0], "A typo."))
        else => bo.post_call(Server.corrections.correct_day(seen, wanted[1], "A typo."))
      })

      winner = if replies[0].status() == 200 { 0 } else { 1 }
      expect replies[1 - winner].contains("since you saw it")
      expect team.placement("A3").day == wanted[winner]
    })
  })
}

test "later files go by the new day, and the case still belongs to its load" {
  play(() => {
    team = Team()
    iva = team.add_cases().iva
    loaded = team.dev.send(Server.loads.list(iva.calculator))
    team.correct_day("A5", "2027-02-14")
    team.check(iva, "A5", :refund(1))
    expect team.load(iva.calculator, five_cases) fails e
      and e.message == "Line 6: Folio A5 is already on 14 Feb 2027."
    expect team.load(iva.calculator, five_cases[..4] + ["A5,2027-02-14"]) == 0
    expect team.dev.send(Server.loads.list(iva.calculator)) == loaded
    expect loaded.map(it => "{it.load.count} {it.load.first} {it.load.last}")
      == ["5 2027-01-31 2027-02-21"]

    team.ana.send(Server.loads.withdraw(loaded[0].number, "The wrong file."))
    for n in 1..=5 { expect team.dev.send(Server.cases.search("A{n}")).is_empty() }
    expect team.page_at(iva, "2027-02-01").tally == Tally { cases: 0 }
  })
}

// ## Reviewed days

test "a case that arrives unchecked reopens a reviewed day, and the one that it leaves stays" {
  play(() => {
    team = Team()
    Counter { iva, uma } = team.add_reviewed_cases()
    team.review(uma, "2027-02-13", "2027-02-15")

    // It has a check for IVA, and none for the UMA.
    team.correct_day("A2", "2027-02-14")
    kill()
    start([])
    expect team.stretches(iva) == ["1 – 20 Feb 2027: 15% for 16%, reviewed"]
    expect team.stretches(uma)[1..] == [
      "13 Feb 2027: 100% for 110%, reviewed",
      "14 Feb 2027: 100% for 110%, reopened",
      "15 Feb 2027: 100% for 110%, reviewed",
    ]
    expect team.story_of(uma, "2027-02-14") == [
      "corrected the day of folio A2 from 1 Feb 2027 to 14 Feb 2027",
      "reviewed 13 – 15 Feb 2027",
    ]
    expect sheet_lines(team.dev, "stretches")
      .any(line => line.ends_with("reopened,ana,2027-03-01,The file says so."))
    expect team.review(uma, "2027-02-14", "2027-02-14") fails e and e.message.contains("1 case is")

    team.correct_day("A2", "2027-01-05")
    expect team.stretch_at(uma, "2027-02-14").standing is :reopened(_)
    team.review(uma, "2027-02-14", "2027-02-14")
  })
}

test "a check that's older than its new day's values lapses, so no review rests on it" {
  play(() => {
    team = Team()
    iva = team.add_cases().iva
    team.check(iva, "A3", :refund(120.50))
    team.move_installation(iva, "2027-02-21", "2027-02-25")
    is_reviewed = each(true, false)
    if is_reviewed { team.review(iva, "2027-02-23", "2027-02-23") }

    team.correct_day("A3", "2027-02-23")
    expect team.cases_at(iva, "2027-02-23").has("A3 lapsed refund 120.50")
    standing = team.stretch_at(iva, "2027-02-23").standing
    expect if is_reviewed { standing is :reopened(_) } else { standing is :held(_) }
    expect team.review(iva, "2027-02-23", "2027-02-23") fails e and e.message.contains("1 case is")
  })
}

test "a day is held in just the rate whose check lapses, and goes on naming what first held it" {
  play(() => {
    team = Team()
    Counter { iva, uma } = team.add_cases()
    for folio in ["A3", "A4"] { team.check(iva, folio, :no_change) }
    team.move_installation(iva, "2027-02-21", "2027-02-25")
    team.move_installation(uma, "2027-02-16", "2027-02-25")
    for folio in ["A3", "A4"] { team.correct_day(folio, "2027-02-23") }
    expect team.stretches(iva) + team.stretches(uma) == [
      "1 – 22 Feb 2027: 15% for 16%, unreviewed",
      "23 Feb 2027: 15% for 16%, held",
      "24 Feb 2027: 15% for 16%, unreviewed",
      "10 – 24 Feb 2027: 100% for 110%, unreviewed",
    ]
    expect team.story_of(iva, "2027-02-23")
      == ["corrected the day of folio A3 from 12 Feb 2027 to 23 Feb 2027"]
  })
}

test "a lapsed check is removed, and isn't revived on a day whose values are older" {
  play(() => {
    team = Team()
    iva = team.add_cases().iva
    team.check(iva, "A2", :charge(30))
    team.move_official(iva.rate, "2027-02-01", "2027-02-05")
    team.move_official(iva.rate, "2027-02-05", "2027-02-01")
    team.correct_day("A2", "2027-02-08")
    expect team.case(iva, "A2").check is none
  })
}

// ## One step

test "a case gains no check by joining, or going back to, cases that were checked in one step" {
  play(() => {
    team = Team()
    iva = team.add_counter()
    _ = team.load(iva.calculator, ["B1,2027-02-12", "B2,2027-02-12", "B3,2027-02-25"])
    _ = team.check_rest(iva, "2027-02-01")
    team.correct_day("B1", "2027-02-25")
    for folio in ["B1", "B3"] { team.correct_day(folio, "2027-02-12") }
    expect team.cases_at(iva, "2027-02-01") == ["B1 unchecked", "B2 no change", "B3 unchecked"]
    expect team.cases_to_check() == 2

    expect team.check_rest(iva, "2027-02-01") == 2
    expect team.page_at(iva, "2027-02-01").tally == Tally { cases: 3, checked: 3 }
  })
}

test "one step leaves out a case that was corrected since the screen was drawn" {
  play(() => {
    team = Team()
    iva = team.add_cases().iva
    (seen, drawn) =
      (Seen.of(team.stretch_at(iva, "2027-02-01")), team.page_at(iva, "2027-02-01").drawn)
    team.correct_day("A5", "2027-02-12")
    expect team.ana.send(Server.checks.check_rest(iva, seen, drawn)) == 3
    expect team.cases_at(iva, "2027-02-01")
      == ["A2 no change", "A3 no change", "A5 unchecked", "A4 no change"]
  })
}

test "an edit holds the day that a checked case is on now, and not the one that it left" {
  play(() => {
    team = Team()
    iva = team.add_cases().iva
    _ = team.check_rest(iva, "2027-02-01")
    team.correct_day("A2", "2027-02-03")
    team.move_official(iva.rate, "2027-02-01", "2027-02-05")
    expect team.stretches(iva)
      == ["3 Feb 2027: 15% for 15%, held", "5 – 20 Feb 2027: 15% for 16%, unreviewed"]
  })
}
