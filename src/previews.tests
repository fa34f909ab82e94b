import test_tabs { css }
import server/scenarios
import ./main { play }
import ./state { Pair }
import ./team { Team }

with scenarios, test_tabs

const note = css(".effect")

test "an analyst is told what an edit would do across the calculators, and nothing is saved" {
  play(() => {
    team = Team()
    pair = team.add_late_pair()
    team.review(pair, "2027-01-01", "2027-01-08")
    team.install(Pair { ..pair, calculator: team.add_calculator("Refunds") }, "2027-01-01", 17)
    before = team.stretches(pair)
    tab = team.ana.open_tab("/rates/{pair.rate}")

    // Days 1 to 10 would have been 16%, which Invoices used and Refunds didn't.
    tab.click("Correct the value from 1 Jan 2027")
    expect tab.texts(note) == ["This makes no more days wrong, and reopens none."]
    tab.type("Takes effect on", "2027-01-11")
    expect tab.texts(note)
      == ["This reopens 8 reviewed days, makes 10 days wrong, and clears 10 wrong days."]
    tab.click("Cancel")

    // Of the year's 60 days, Invoices used 17% on 40, and Refunds on all.
    tab.click("Withdraw the value from 1 Jan 2027")
    expect tab.texts(note)
      == ["This reopens 8 reviewed days, makes 100 days wrong, and clears 20 wrong days."]
    tab.click("Cancel")

    tab.click("Enter a value")
    tab.type("Value", "18")
    tab.type("Takes effect on", "2027-02-28")
    expect tab.texts(note) == ["This makes 4 days wrong."]
    expect team.stretches(pair) == before
  })
}

test "a developer is told too, but not about an entry that's unfinished or would be refused" {
  play(() => {
    team = Team()
    pair = team.add_late_pair()
    team.review(pair, "2027-01-19", "2027-01-20")
    tab = team.dev.open_tab("/rates/{pair.rate}/{pair.calculator}")
    tab.click("Correct the installation of 21 Jan 2027")
    tab.type("From", "2027-01-16")
    expect tab.texts(note) == ["This reopens 2 reviewed days and clears 5 wrong days."]

    tab.type("From", each("", "2026-01-01", "2027-03-02"))
    expect tab.texts(note) == ["What this does to past days will be shown here."]
  })
}
