// Checking cases, by requests to the server. checks_on_screen.tests goes through the page.
import calls { Seen }
import tasks
import server/scenarios
import server/scenarios { kill, start, wait }
import ./main { play }
import ./people { invited }
import ./reading { journal_entries, sheet_lines }
import ./state { Tally }
import ./team { Counter, Team, file_of }
import ./loads
import ./reviews

with scenarios

test "each rate's stretch has the cases of its own days" {
  play(() => {
    team = Team()
    Counter { iva, uma } = team.add_cases()
    for _ in 0..2 {
      expect team.cases_at(iva, "2027-02-01") == ["A2 unchecked", "A3 unchecked", "A4 unchecked"]
      expect team.cases_at(uma, "2027-02-10") == ["A3 unchecked"]
      expect team.cases_to_check() == 4 and sheet_lines(team.dev, "cases").size == 5
      kill()
      start([])
    }
  })
}

test "a check is for one rate, and can be replaced" {
  play(() => {
    team = Team()
    Counter { iva, uma } = team.add_cases()
    team.check(iva, "A3", :charge(1))
    team.check(iva, "A3", :refund(120.50))
    team.check(iva, "A2", :charge(30))
    kill()
    start([])

    expect team.cases_at(iva, "2027-02-01")
      == ["A2 charge 30.00", "A3 refund 120.50", "A4 unchecked"]
    expect team.page_at(iva, "2027-02-01").tally
      == Tally { cases: 3, checked: 2, to_refund: 120_50, to_charge: 30_00 }
    expect team.cases_at(uma, "2027-02-10") == ["A3 unchecked"]
    expect team.cases_to_check() == 2
    expect journal_entries(team.ana, rate: iva.rate)[..3].map(it => it.deed) == [
      "checked folio A2, of 1 Feb 2027, as a charge of $30.00",
      "checked folio A3, of 12 Feb 2027, as a refund of $120.50",
      "checked folio A3, of 12 Feb 2027, as a charge of $1.00",
    ]
  })
}

test "the largest amounts add up exactly" {
  play(() => {
    team = Team()
    iva = team.add_cases().iva
    for folio in ["A2", "A3"] { team.check(iva, folio, :refund(92_233_720_368_547_758.07)) }
    expect team.page_at(iva, "2027-02-01").tally.to_refund == 18_446_744_073_709_551_614
  })
}

test "a developer can't check a case" {
  play(() => {
    team = Team()
    seen = Seen.of(team.case(team.add_cases().iva, "A3"))
    expect team.dev.send(Server.checks.check(seen, :no_change)) fails e and e.kind is :forbidden
  })
}

test "today's case is one to check, but not until today is over" {
  play(() => {
    team = Team()
    iva = team.add_cases().iva
    team.install(iva, "2027-03-01", 14)
    _ = team.load(iva.calculator, ["B1,2027-03-01"])
    expect team.cases_to_check() == 5
    expect team.check(iva, "B1", :no_change) fails e and e.message.contains("its day is over")
    wait(24h)
    team.check(iva, "B1", :no_change)
    expect team.cases_to_check() == 4
  })
}

test "a check from a screen with an old value is refused" {
  play(() => {
    team = Team()
    iva = team.add_cases().iva
    seen = Seen.of(team.case(iva, "A3"))
    team.correct_installation(iva, "2027-01-01", 14)
    expect team.ana.send(Server.checks.check(seen, :no_change)) fails e
      and e.code == "changed_elsewhere"
    expect team.case(iva, "A3").check is none
  })
}

test "when two analysts check one case at once, the second is told" {
  set_time_limit(2m)
  play(() => {
    simulate(only: [], () => {
      (team, (bo, _)) = (Team(), invited("bo", :analyst))
      iva = team.add_cases().iva
      seen = Seen.of(team.case(iva, "A3"))
      replies = tasks.map_index(2, i => match i {
        0 => team.ana.post_call(Server.checks.check(seen, :refund(5)))
        else => bo.post_call(Server.checks.check(seen, :charge(7)))
      })

      is_anas = replies[0].status() == 200
      expect replies[if is_anas { 1 } else { 0 }].contains("changed_elsewhere")
      expect team.cases_at(iva, "2027-02-01")[1]
        == if is_anas { "A3 refund 5.00" } else { "A3 charge 7.00" }
    })
  })
}

// ## One step

test "one step checks the remaining past cases, with one entry, and each can then be replaced" {
  play(() => {
    team = Team()
    iva = team.add_counter()
    team.withdraw_installation(iva, "2027-02-21")
    _ = team.load(iva.calculator, [
      "B2,2027-02-21", "B1,2027-02-21", "B3,2027-02-21", "B4,2027-03-01",
    ])
    team.check(iva, "B2", :refund(2))
    before = team.page_at(iva, "2027-02-21")
    expect before.remaining == 2 and team.check_rest(iva, "2027-02-21") == 2
    expect team.page_at(iva, "2027-02-21").drawn.change == before.drawn.change + 1
    expect journal_entries(team.ana)[0].deed
      == "checked 2 remaining cases of 1 – 28 Feb 2027 as no change"

    team.check(iva, "B3", :charge(3))
    expect team.cases_at(iva, "2027-02-21")
      == ["B1 no change", "B2 refund 2.00", "B3 charge 3.00", "B4 unchecked"]
    expect team.page_at(iva, "2027-02-21").tally
      == Tally { cases: 4, checked: 3, to_refund: 2_00, to_charge: 3_00 }
    expect team.check_rest(iva, "2027-02-21") fails e and e.message.starts_with("None of the past")
  })
}

test "one step leaves out a case that was loaded since the screen was drawn" {
  play(() => {
    team = Team()
    iva = team.add_cases().iva
    (seen, drawn) =
      (Seen.of(team.stretch_at(iva, "2027-02-01")), team.page_at(iva, "2027-02-01").drawn)
    _ = team.load(iva.calculator, ["B1,2027-02-12"])
    expect team.dev.send(Server.checks.check_rest(iva, seen, drawn)) fails e
      and e.kind is :forbidden
    expect team.ana.send(Server.checks.check_rest(iva, seen, drawn)) == 3
    expect team.cases_at(iva, "2027-02-01")
      == ["A2 no change", "A3 no change", "B1 unchecked", "A4 no change"]
  })
}

test "one step from an old screen is refused, or leaves a refund that has lapsed meanwhile" {
  play(() => {
    team = Team()
    iva = team.add_reviewed_cases().iva
    team.take_back(iva, "2027-02-01")
    _ = team.load(iva.calculator, ["B1,2027-02-02"])
    (seen, drawn) =
      (Seen.of(team.stretch_at(iva, "2027-02-01")), team.page_at(iva, "2027-02-01").drawn)
    team.enter_official(iva.rate, "2027-02-12", 17)
    expect team.ana.send(Server.checks.check_rest(iva, seen, drawn)) fails e
      and e.code == "changed_elsewhere"

    team.withdraw_official(iva.rate, "2027-02-12")
    expect team.ana.send(Server.checks.check_rest(iva, seen, drawn)) == 1
    expect team.cases_at(iva, "2027-02-01")[2..]
      == ["A3 lapsed refund 120.50", "A4 lapsed no change"]

    // A new screen shows the No change as remaining.
    expect team.check_rest(iva, "2027-02-01") == 1
    expect team.page_at(iva, "2027-02-01").tally == Tally { cases: 4, checked: 3, to_charge: 30_00 }
  })
}

test "one step leaves a lapsed refund unchecked, though it covers the rest of that load and day" {
  play(() => {
    team = Team()
    iva = team.add_counter()
    _ = team.load(iva.calculator, List.filled_by(4, n => "B{n},2027-02-12"))
    team.check(iva, "B1", :refund(2))
    team.check(iva, "B2", :no_change)
    team.correct_official(iva.rate, "2027-02-01", 17)
    expect team.check_rest(iva, "2027-02-12") == 3
    expect team.cases_at(iva, "2027-02-12")
      == ["B0 no change", "B1 lapsed refund 2.00", "B2 no change", "B3 no change"]
    expect team.page_at(iva, "2027-02-12").tally == Tally { cases: 4, checked: 3 }
    expect team.cases_to_check() == 1 and team.page_at(iva, "2027-02-12").remaining == 0
  })
}

// ## Reviews

test "days are reviewed once their cases are checked, and taking that back keeps the checks" {
  play(() => {
    team = Team()
    iva = team.add_cases().iva
    expect team.review(iva, "2027-02-01", "2027-02-20") fails e
      and e.message == "These days can't be reviewed, since 3 cases are unchecked."
    team.review(iva, "2027-02-13", "2027-02-19")
    team.check(iva, "A3", :refund(120.50))
    expect team.review(iva, "2027-02-01", "2027-02-12") fails e and e.message.contains("1 case is")
    team.review(iva, "2027-02-02", "2027-02-12")
    expect team.check(iva, "A3", :no_change) fails e and e.message.contains("waiting for review")

    team.take_back(iva, "2027-02-02")
    expect team.cases_at(iva, "2027-02-02") == ["A3 refund 120.50"]
    team.review(iva, "2027-02-02", "2027-02-12")
  })
}

test "a check lapses when its day's value changes, even if that's put back" {
  play(() => {
    team = Team()
    iva = team.add_reviewed_cases().iva
    team.move_official(iva.rate, "2027-02-01", "2027-02-05")
    expect team.stretches(iva)
      == ["1 – 4 Feb 2027: 15% for 15%, reopened", "5 – 20 Feb 2027: 15% for 16%, reviewed"]
    expect team.cases_at(iva, "2027-02-01") == ["A2 lapsed charge 30.00"]
    expect team.page_at(iva, "2027-02-01").tally == Tally { cases: 1 }
    expect team.cases_at(iva, "2027-02-05") == ["A3 refund 120.50", "A4 no change"]

    team.move_official(iva.rate, "2027-02-05", "2027-02-01")
    expect team.review(iva, "2027-02-01", "2027-02-04") fails e and e.message.contains("1 case is")
    team.review(iva, "2027-02-02", "2027-02-04")
  })
}

test "an edit of reopened days needs no reason, and lapses just their checks" {
  play(() => {
    team = Team()
    iva = team.add_cases().iva
    team.check(iva, "A3", :refund(120.50))
    team.check(iva, "A2", :charge(30))
    team.check(iva, "A4", :no_change)
    team.review(iva, "2027-02-01", "2027-02-20")
    team.take_back(iva, "2027-02-01")
    team.install(iva, "2027-02-12", 14)
    expect team.stretches(iva)
      == ["1 – 11 Feb 2027: 15% for 16%, reopened", "12 – 20 Feb 2027: 14% for 16%, reopened"]
    expect team.cases_at(iva, "2027-02-01") == ["A2 charge 30.00"]
    expect team.cases_at(iva, "2027-02-12") == ["A3 lapsed refund 120.50", "A4 lapsed no change"]
  })
}

test "when a review races a load, the new case's day is waiting afterwards" {
  set_time_limit(2m)
  play(() => {
    simulate(only: [], () => {
      team = Team()
      iva = team.add_counter()
      seen = team.stretch_at(iva, "2027-02-01")
      replies = tasks.map_index(2, i => match i {
        0 => team.ana.post_call(
          Server.reviews.mark(iva, Seen.of(seen), seen.first, seen.last, "Done.")
        )
        else => team.dev.post_call(Server.loads.add(iva.calculator, file_of(["B1,2027-02-12"])))
      })

      standing = team.stretch_at(iva, "2027-02-12").standing
      if replies[0].status() == 200 {
        expect standing is :reopened(_)
      } else {
        expect standing is :unreviewed and replies[0].contains("1 case is unchecked")
      }

      expect team.cases_to_check() == 1
    })
  })
}
