// A developer's edit can't take wrong days off the list before an analyst has seen them.
import calls { Seen }
import tasks
import test_tabs { css }
import server/scenarios
import server/scenarios { kill, start, wait }
import ./installed { Installation }
import ./main { play }
import ./reading { figure, pair_address, sheet_lines }
import ./team { Team, date }
import ./reviews
import ./reports

with scenarios

// Its wrong days, and its days to review.
fn totals(team: Team, pair: Pair) -> List<Text> {
  tab = team.ana.open_tab(pair_address(pair))
  [figure(tab, "Wrong days in all"), figure(tab, "Days to review")]
}

test "a backdated installation leaves the wrong days on the list" {
  play(() => {
    team = Team()
    pair = team.add_counter()
    team.move_installation(pair, "2027-02-21", "2027-02-01")
    expect team.stretches(pair) == ["1 – 20 Feb 2027: 16% for 16%, held"]
  })
}

test "a recording that holds days needs a reason, and they wait for an analyst" with test_tabs {
  play(() => {
    team = Team()
    pair = team.add_counter()
    before = team.dev.send(Server.reports.one(pair))
    tab = team.dev.open_tab("{pair_address(pair)}?record=true")
    tab.type("Value", "16")
    tab.type("From", "2027-02-01")
    tab.type("Reason", each("", "  "))
    tab.click("Save")
    expect tab.texts(css(".field-error"))
      == ["This holds wrong days for review, so it needs a reason."]
    expect team.dev.send(Server.reports.one(pair)) == before

    tab.type("Reason", "Release 4.2")
    tab.click("Save")
    for _ in 0..2 {
      expect tab.texts(css(".stretches tbody tr"))
        == ["1 – 20 Feb 2027 20 16% 16% To review No longer wrong"]
      expect totals(team, pair) == ["0", "20"]
      expect sheet_lines(team.ana, "stretches")[1..] == [
        "IVA,Counter,2027-02-01,2027-02-20,20,16,16,percent,no,to review,dev,2027-03-01,Release 4.2",
      ]
      kill()
      start([])
      tab.reload()
    }

    tab.click("1 – 20 Feb 2027")
    expect tab.has_text(css(".account"), "they're held until an analyst does")
    expect tab.texts(css(".deed, blockquote"))
      == ["dev recorded that it used 16% from 1 Feb 2027.", "Release 4.2"]

    team.review(pair, "2027-02-01", "2027-02-10")
    expect totals(team, pair) == ["0", "10"]
    expect team.ana.open_tab("/").texts(css(".review-queue li"))
      == ["11 – 20 Feb 2027 IVA in Counter, 10 days To review No longer wrong"]
  })
}

test "a typo can be put right on the same day, but that doesn't release a held day" with test_tabs {
  play(() => {
    team = Team()
    pair = team.add_counter()
    team.correct_installation(pair, "2027-01-01", 14, reason: "The first edit.")
    team.correct_installation(pair, "2027-01-01", 16)
    expect team.stretches(pair)
      == ["1 – 31 Jan 2027: 16% for 15%, unreviewed", "1 – 20 Feb 2027: 16% for 16%, held"]
    expect totals(team, pair) == ["31", "51"]

    team.correct_installation(pair, "2027-01-01", 15)
    expect totals(team, pair) == ["20", "20"]
    expect sheet_lines(team.ana, "stretches")[1..] == [
      "IVA,Counter,2027-02-01,2027-02-20,20,15,16,percent,yes,to review,dev,2027-03-01,The first edit.",
    ]
  })
}

test "a withdrawal holds the wrong days, and an analyst's correction doesn't release them"
    with test_tabs {
  play(() => {
    team = Team()
    pair = team.add_counter()
    team.withdraw_installation(pair, "2027-01-01")
    expect team.ana.open_tab("/stretches").texts(css("tbody tr"))
      == ["1 – 20 Feb 2027 20 IVA Counter None 16% To review No longer wrong"]

    team.move_official(pair.rate, "2027-02-01", "2027-02-21")
    expect team.stretches(pair) == ["1 – 20 Feb 2027: none for 15%, held"]

    // They stay even when the calculator has no entries left.
    team.withdraw_installation(pair, "2027-02-21")
    expect figure(team.ana.open_tab("/"), "Days to review") == "20 in 1 stretch"
  })
}

test "a history that's typed in on one day holds nothing, until midnight in Mexico City" {
  play(() => {
    team = Team()
    pair = Pair { ..team.add_counter(), calculator: team.add_calculator("Payroll") }
    team.install(pair, "2027-01-01", 15)
    wait(20h)  // It's already 2 March in UTC.
    if each(true, false) {
      team.install(pair, "2027-02-01", 16)
      expect team.stretches(pair).is_empty()
    } else {
      wait(1h)
      expect team.install(pair, "2027-02-01", 16) fails e and e.field == "reason"
      team.install(pair, "2027-02-01", 16, reason: "I missed one.")
      expect team.stretches(pair) == ["1 Feb – 1 Mar 2027: 16% for 16%, held"]
    }
  })
}

test "an analyst's correction takes the unreviewed days that it makes right off the list" {
  play(() => {
    team = Team()
    pair = team.add_counter()
    team.move_official(pair.rate, "2027-02-01", "2027-02-21")
    expect team.stretches(pair).is_empty()
  })
}

test "an edit that leaves a day's value as it was doesn't open the exception" {
  play(() => {
    team = Team()
    pair = team.add_counter()
    team.install(pair, "2027-02-01", 15)
    team.correct_installation(pair, "2027-02-01", 16)
    expect team.stretches(pair) == ["1 – 20 Feb 2027: 16% for 16%, held"]
  })
}

test "once a held day has been reviewed, it's reopened like any other" {
  play(() => {
    team = Team()
    pair = team.add_counter()
    team.install(pair, "2027-02-01", 16, reason: "Release 4.2")
    expect team.take_back(pair, "2027-02-01") fails e and e.message.contains("aren't marked")
    team.review(pair, "2027-02-01", "2027-02-20")
    wait(24h)
    team.install(pair, "2027-02-11", 15)
    expect team.stretches(pair)
      == ["1 – 10 Feb 2027: 16% for 16%, reviewed", "11 – 20 Feb 2027: 15% for 16%, reopened"]
  })
}

test "when a review races a backdated installation, the days are still waiting afterwards" {
  set_time_limit(2m)
  play(() => {
    simulate(only: [], () => {
      team = Team()
      pair = team.add_counter()
      seen = team.stretch_at(pair, "2027-02-01")
      marking = Server.reviews.mark(pair, Seen.of(seen), seen.first, seen.last, "Checked.")
      backdated = Installation { from: date("2027-02-01"), in_use: :using(16) }
      recording = Server.installed.record(pair, Seen.of(:percent), backdated, some("Release 4.2"))
      replies = tasks.map_index(2, i => match i {
        0 => team.ana.post_call(marking)
        else => team.dev.post_call(recording)
      })

      was_reviewed = replies[0].status() == 200
      expect (was_reviewed or replies[0].contains("changed_elsewhere"))
        and replies[1].status() == 200
      expect team.stretches(pair)
        == ["1 – 20 Feb 2027: 16% for 16%, {if was_reviewed { "reopened" } else { "held" }}"]
    })
  })
}

// ## Edits that lapse a check

test "an analyst's correction holds the day whose check it lapses" with test_tabs {
  play(() => {
    team = Team()
    iva = team.add_cases().iva
    team.check(iva, "A3", :refund(120.50))
    tab = team.ana.open_tab("/rates/{iva.rate}")
    tab.click("Correct the value from 1 Feb 2027")
    tab.type("Takes effect on", "2027-02-21")
    tab.type("Reason", "It was put off.")
    expect tab.texts(css(".effect")) == ["This holds 1 day for review and clears 19 wrong days."]
    tab.click("Save")

    expect team.stretches(iva) == ["12 Feb 2027: 15% for 15%, held"]
    expect team.story_of(iva, "2027-02-12")
      == ["corrected the official value to 16% from 21 Feb 2027. It had been 16% from 1 Feb 2027"]
    expect team.cases_at(iva, "2027-02-12") == ["A3 lapsed refund 120.50"]
    expect team.cases_to_check() == 2
    tab.visit("/")
    expect figure(tab, "Days to review") == "7 in 2 stretches"
    expect tab.texts(css(".review-queue li"))[1]
      == "12 Feb 2027 IVA in Counter, 1 day To review No longer wrong"
  })
}

test "a new official value that lapses checks needs a reason, and holds them in each calculator"
    with test_tabs {
  play(() => {
    team = Team()
    counter = team.add_cases().iva
    kiosk = Pair { ..counter, calculator: team.add_calculator("Kiosk") }
    team.install(kiosk, "2027-01-01", 15)
    _ = team.load(kiosk.calculator, ["K1,2027-02-13"])
    team.check(counter, "A3", :no_change)
    team.check(kiosk, "K1", :no_change)

    tab = team.ana.open_tab("/rates/{counter.rate}")
    tab.click("Enter a value")
    tab.type("Value", "15")
    tab.type("Takes effect on", "2027-02-02")
    expect tab.has_text(css(".effect"), "This holds 2 days for review")
    tab.click("Save")
    expect tab.texts(css(".field-error"))
      == ["This holds wrong days for review, so it needs a reason."]
    expect team.stretches(counter) == ["1 – 20 Feb 2027: 15% for 16%, unreviewed"]

    tab.type("Reason", "Repealed.")
    tab.click("Save")
    expect team.stretches(counter)[1] == "12 Feb 2027: 15% for 15%, held"
    expect team.stretches(kiosk)[1..] == ["13 Feb 2027: 15% for 15%, held"]
  })
}

test "the same-day exception doesn't cover a day whose check would lapse" {
  play(() => {
    team = Team()
    kiosk = Pair { ..team.add_counter(), calculator: team.add_calculator("Kiosk") }
    team.install(kiosk, "2027-01-01", 15)
    _ = team.load(kiosk.calculator, ["K1,2027-02-13", "K2,2027-02-14"])
    team.check(kiosk, "K1", :refund(9))
    expect team.install(kiosk, "2027-02-01", 16) fails e and e.field == "reason"
    team.install(kiosk, "2027-02-01", 16, reason: "I missed one.")
    expect team.stretches(kiosk) == ["13 Feb 2027: 16% for 16%, held"]
  })
}
