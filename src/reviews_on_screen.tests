// Reviews, as people make them through the page.
import test_tabs { BrowserTab, css }
import server/scenarios
import server/scenarios { TestClient, becomes_true, wait }
import ./main { play }
import ./people { invited }
import ./reading { figure, journal_entries, pair_address, stretch_address }
import ./state { Pair }
import ./team { Team }

with scenarios, test_tabs

test "an analyst reads what happened, and reviews a part of it" {
  play(() => {
    team = Team()
    pair = team.add_late_pair()
    tab = team.ana.open_tab(pair_address(pair))
    tab.click("1 – 20 Jan 2027")
    expect tab.texts(css(".stats div"))
      == ["The calculator used 16%", "The official value 17%", "Too low by 1 point", "Days 20"]
    expect tab.texts(css(".account p")) == [
      "The official value of 17% took effect on 1 Jan 2027.",
      "It wasn't announced until 13 Jan 2027, so 12 of these 20 days had passed by then.",
      "Invoices began using 16% on 1 Jan 2026.",
    ]

    tab.type("Through", "2027-01-10")
    tab.type("What was checked", "Reissued 14 invoices.")
    tab.click("Mark as reviewed")
    expect tab.texts(css("h1, .standing")) == ["1 – 10 Jan 2027", "Reviewed"]
    expect tab.texts(css(".deed, blockquote"))
      == ["ana reviewed 1 – 10 Jan 2027.", "Reissued 14 invoices."]
    expect tab.has_text(css(".account"), "when this stretch was already over")

    rest = team.ana.open_tab(stretch_address(pair, "2027-01-20"))
    expect rest.texts(css("h1, .standing, .deed")) == ["11 – 20 Jan 2027", "To review"]
  })
}

test "a reopened stretch shows the correction that reopened it, and the review before that" {
  play(() => {
    team = Team()
    pair = team.add_late_pair()
    team.review(pair, "2027-01-01", "2027-01-20")
    tab = team.dev.open_tab(stretch_address(pair, "2027-01-05"))
    expect not tab.is_visible("Take back this review")

    team.correct_official(pair.rate, "2027-01-01", 15.5)
    expect becomes_true(10s, () => tab.texts(css(".standing")) == ["Reopened"])
    expect figure(tab, "Too high by") == "0.5 points"
    expect tab.texts(css("blockquote")) == ["An erratum.", "Checked."]
    expect tab.is_visible("These days are waiting for an analyst.")
      and not tab.is_visible("Mark as reviewed")
  })
}

test "a correction that arrives while an analyst is typing stops their first press" {
  play(() => {
    team = Team()
    pair = team.add_late_pair()
    tab = invited("bo", :analyst).0.open_tab(stretch_address(pair, "2027-01-01"))
    tab.type("What was checked", "All of it.")
    team.enter_official(pair.rate, "2027-01-11", 18)
    wait(5s)
    tab.click("Mark as reviewed")
    expect tab.has_text(css("main"), "has changed since")
      and tab.value("What was checked") == "All of it."
    expect team.stretches(pair)[0] == "1 – 10 Jan 2027: 16% for 17%, unreviewed"

    tab.click("Mark as reviewed")
    expect team.stretches(pair)[..2]
      == ["1 – 10 Jan 2027: 16% for 17%, reviewed", "11 – 20 Jan 2027: 16% for 18%, unreviewed"]
  })
}

test "a stretch that's still going is reviewed through yesterday, once, even if the reply is lost" {
  play(() => {
    team = Team()
    pair = team.add_pair()
    team.enter_official(pair.rate, "2027-02-20", 17)
    tab = team.ana.open_tab(stretch_address(pair, "2027-03-01"))
    expect tab.is_visible("It's still wrong today.") and tab.value("Through") == "2027-02-28"
    tab.type("What was checked", "All so far.")
    tab.set_network(each(:ok, :lost_reply(1), :repeat(5s)))
    tab.click("Mark as reviewed")
    wait(45s)
    expect tab.texts(css("h1, .alert"))
      == ["1 Mar 2027", "Today can't be reviewed until it's over."]
    expect journal_entries(team.ana, rate: pair.rate, calculator: pair.calculator).size == 2
  })
}

test "an analyst takes a review back" {
  play(() => {
    team = Team()
    pair = team.add_late_pair()
    team.review(pair, "2027-01-01", "2027-01-20")
    tab = team.ana.open_tab(stretch_address(pair, "2027-01-01"))
    tab.click("Take back this review")
    tab.type("Reason", "I checked the wrong month.")
    tab.click("Take back")
    expect tab.texts(css(".standing")) == ["Reopened"]
    expect tab.texts(css(".deed"))[0] == "ana took back the review of 1 – 20 Jan 2027."
  })
}

test "a link to a day that wasn't wrong says so" {
  play(() => {
    team = Team()
    tab = team.ana.open_tab(stretch_address(team.add_late_pair(), "2027-01-21"))
    expect tab.is_visible("The calculator wasn't wrong on 21 Jan 2027, as the register stands now.")
  })
}

test "a stretch doesn't show another calculator's review of the same days" {
  play(() => {
    team = Team()
    pair = team.add_late_pair()
    other = Pair { ..pair, calculator: team.add_calculator("Refunds") }
    team.install(other, "2027-01-01", 16)
    team.review(other, "2027-01-01", "2027-01-20")
    expect team.ana.open_tab(stretch_address(pair, "2027-01-01")).texts(css(".standing, .deed"))
      == ["To review"]
  })
}
