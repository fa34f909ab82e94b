import test_tabs { css }
import server/scenarios
import ./main { play }
import ./reading { pair_address }
import ./state { Pair }
import ./team { Team }

with scenarios, test_tabs

const note = css(".effect")

test "an analyst is told what an edit would do across the calculators, and nothing is saved" {
  play(() => {
    team = Team()
    pair = team.add_late_pair()
    team.review(pair, "2027-01-01", "2027-01-08")
    team.install(Pair { ..pair, calculator: team.add_calculator("Refunds") }, "2027-01-01", 17)
    before = team.stretches(pair)
    tab = team.ana.open_tab("/rates/{pair.rate}")

    // Days 1 to 10 would have been 16%, which Invoices used and Refunds didn't.
    tab.click("Correct the value from 1 Jan 2027")
    expect tab.texts(note) == ["This makes no more days wrong, and reopens none."]
    tab.type("Takes effect on", "2027-01-11")
    expect tab.texts(note)
      == ["This reopens 8 reviewed days, makes 10 days wrong, and clears 10 wrong days."]
    tab.click("Cancel")

    // Of the year's 60 days, Invoices used 17% on 40, and Refunds on all.
    tab.click("Withdraw the value from 1 Jan 2027")
    expect tab.texts(note)
      == ["This reopens 8 reviewed days, makes 100 days wrong, and clears 20 wrong days."]
    tab.click("Cancel")

    tab.click("Enter a value")
    tab.type("Value", "18")
    tab.type("Takes effect on", "2027-02-28")
    expect tab.texts(note) == ["This makes 4 days wrong."]
    expect team.stretches(pair) == before
  })
}

test "a developer is told too, but not about an entry that's unfinished or would be refused" {
  play(() => {
    team = Team()
    pair = team.add_late_pair()
    team.review(pair, "2027-01-19", "2027-01-20")
    tab = team.dev.open_tab(pair_address(pair))
    tab.click("Correct the installation of 21 Jan 2027")
    tab.type("From", "2027-01-16")
    expect tab.texts(note)
      == ["This reopens 2 reviewed days and clears 5 wrong days. It holds no days."]

    tab.type("From", each("", "2026-01-01", "2027-03-02"))
    expect tab.texts(note) == ["What this does to past days will be shown here."]
  })
}

test "each of a developer's forms says how many days it would hold" {
  play(() => {
    team = Team()
    pair = team.add_counter()
    tab = team.dev.open_tab(pair_address(pair))
    tab.click("Record an installation")
    tab.type("Value", "16")
    tab.type("From", "2027-02-01")
    expect tab.texts(note) == ["This holds 20 days for review."]
    tab.click("Cancel")

    tab.click("Correct the installation of 1 Jan 2027")
    expect tab.texts(note) == ["This makes no more days wrong, and reopens none. It holds no days."]
    tab.type("Value", "14")
    expect tab.texts(note) == ["This holds 20 days for review and makes 31 days wrong."]
    tab.click("Cancel")

    team.review(pair, "2027-02-01", "2027-02-19")
    tab.click("Withdraw the installation of 1 Jan 2027")
    expect tab.texts(note)
      == ["This holds 1 day for review, reopens 19 reviewed days, and clears 19 wrong days."]
  })
}

test "an analyst isn't told that a correction clears days which are held" {
  play(() => {
    team = Team()
    pair = team.add_counter()
    team.install(pair, "2027-02-16", 14, reason: "Release 4.1")
    tab = team.ana.open_tab("/rates/{pair.rate}")

    // Counter used 15% for 15 days, 14% on the five that are held, and then 16% for 9.
    tab.click("Correct the value from 1 Feb 2027")
    tab.type("Value", "14")
    expect tab.texts(note) == ["This makes 9 days wrong."]
    tab.type("Value", "15")
    expect tab.texts(note) == ["This makes 9 days wrong and clears 15 wrong days."]
  })
}
