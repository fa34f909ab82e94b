// Reviews, by requests to the server. reviews_on_screen.tests goes through the page.
import calls { Edit }
import tasks
import server/scenarios
import server/scenarios { kill, start, wait }
import ./main { play }
import ./official { OfficialValue }
import ./people { invited }
import ./team { Team, date }

with scenarios

test "an analyst reviews a stretch a part at a time" {
  play(() => {
    team = Team()
    pair = team.add_late_pair()
    team.review(pair, "2027-01-05", "2027-01-09")
    expect team.stretches(pair) == [
      "1 – 4 Jan 2027: 16% for 17%, unreviewed",
      "5 – 9 Jan 2027: 16% for 17%, reviewed",
      "10 – 20 Jan 2027: 16% for 17%, unreviewed",
    ]
  })
}

test "a backdated correction reopens just the reviewed days that it changes, even after a restart" {
  play(() => {
    team = Team()
    pair = team.add_late_pair()
    team.review(pair, "2027-01-01", "2027-01-20")
    kill()
    start([])
    team.enter_official(pair.rate, "2027-01-21", 17)
    team.enter_official(pair.rate, "2027-01-11", 18)
    kill()
    start([])
    expect team.stretches(pair)
      == ["1 – 10 Jan 2027: 16% for 17%, reviewed", "11 – 20 Jan 2027: 16% for 18%, reopened"]

    team.withdraw_official(pair.rate, "2027-01-11")
    expect team.stretches(pair)[1] == "11 – 20 Jan 2027: 16% for 17%, reopened"
    team.review(pair, "2027-01-11", "2027-01-20")
    expect team.stretches(pair)[1] == "11 – 20 Jan 2027: 16% for 17%, reviewed"
  })
}

test "a correction reopens days in every calculator that uses the rate, and in no other rate" {
  play(() => {
    team = Team()
    first = team.add_late_pair()
    second = Pair { ..first, calculator: team.add_calculator("Refunds") }
    other = Pair { ..first, rate: team.add_rate("IEPS") }
    team.enter_official(other.rate, "2027-01-01", 17)
    for pair in [second, other] {
      team.install(pair, "2027-01-01", 16)
      team.install(pair, "2027-01-21", 17)
    }

    for pair in [first, second, other] { team.review(pair, "2027-01-01", "2027-01-20") }
    team.correct_official(first.rate, "2027-01-01", 18)
    expect team.stretches(first)[0] == "1 – 20 Jan 2027: 16% for 18%, reopened"
    expect team.stretches(second)[0] == "1 – 20 Jan 2027: 16% for 18%, reopened"
    expect team.stretches(other) == ["1 – 20 Jan 2027: 16% for 17%, reviewed"]
  })
}

test "correcting only the announcement or the source reopens nothing" {
  play(() => {
    team = Team()
    pair = team.add_late_pair()
    team.review(pair, "2027-01-01", "2027-01-20")
    was = team.official_from(pair.rate, "2027-01-01")
    change = Edit.of(was, OfficialValue { ..was, source: "DOF", announced: none })
    _ = team.ana.send(Server.official.correct(pair.rate, was.from, change, "It had no source."))
    expect team.stretches(pair) == ["1 – 20 Jan 2027: 16% for 17%, reviewed"]
  })
}

test "a developer's correction can't make reviewed days vanish" {
  play(() => {
    team = Team()
    pair = team.add_late_pair()
    team.review(pair, "2027-01-01", "2027-01-20")
    team.move_installation(pair, "2027-01-21", "2027-01-18")
    expect team.stretches(pair)
      == ["1 – 17 Jan 2027: 16% for 17%, reviewed", "18 – 20 Jan 2027: 17% for 17%, reopened"]

    team.withdraw_installation(pair, "2026-01-01")
    team.withdraw_installation(pair, "2027-01-18")
    expect team.ana.send(Server.reports.list(none, none))[0].stretches.size == 2
  })
}

test "a review stays inside its stretch, and can't include today" {
  play(() => {
    team = Team()
    pair = team.add_pair()
    team.enter_official(pair.rate, "2027-02-20", 17)
    seen = Seen.of(team.stretch_at(pair, "2027-02-20"))
    (first, last, refusal) = each(
      ("2027-02-19", "2027-02-21", "This stretch only covers 20 Feb – 1 Mar 2027."),
      ("2027-02-20", "2027-03-02", "This stretch only covers 20 Feb – 1 Mar 2027."),
      ("2027-02-22", "2027-02-21", "The last day can't be before the first."),
      ("2027-02-20", "2027-03-01", "Today can't be reviewed until it's over."),
    )
    marking = Server.reviews.mark(pair, seen, date(first), date(last), "Checked.")
    expect team.ana.send(marking) fails e and e.message == refusal
  })
}

test "a calculator that stays wrong keeps adding days to review" {
  play(() => {
    team = Team()
    pair = team.add_pair()
    team.enter_official(pair.rate, "2027-02-20", 17)
    team.review(pair, "2027-02-20", "2027-02-28")
    wait(48h)
    expect team.stretches(pair)
      == ["20 – 28 Feb 2027: 16% for 17%, reviewed", "1 – 3 Mar 2027: 16% for 17%, unreviewed"]
  })
}

test "a stretch that has changed can't be reviewed from a screen that's behind" {
  play(() => {
    team = Team()
    pair = team.add_late_pair()
    seen = team.stretch_at(pair, "2027-01-01")
    marking = Server.reviews.mark(pair, Seen.of(seen), seen.first, seen.last, "Checked.")
    team.correct_official(pair.rate, "2027-01-01", 18)
    expect team.ana.send(marking) fails e and e.code == "changed_elsewhere"
    team.correct_official(pair.rate, "2027-01-01", 16)
    expect team.ana.send(marking) fails e and e.message.contains("since you saw them")
  })
}

test "a review can be taken back, but not repeated" {
  play(() => {
    team = Team()
    pair = team.add_late_pair()
    expect team.take_back(pair, "2027-01-01") fails e and e.message.contains("aren't marked")
    team.review(pair, "2027-01-01", "2027-01-20")
    expect team.review(pair, "2027-01-01", "2027-01-20") fails e and e.message.contains("already")
    team.take_back(pair, "2027-01-01")
    expect team.stretches(pair) == ["1 – 20 Jan 2027: 16% for 17%, reopened"]
  })
}

test "only an analyst can mark days reviewed, or take a review back" {
  play(() => {
    (team, (other, _)) = (Team(), invited("bo", each(:developer, :viewer, :admin)))
    pair = team.add_late_pair()
    team.review(pair, "2027-01-01", "2027-01-10")
    intruders = Team { ana: other, dev: team.dev }
    refusal = "Only an analyst can mark days as reviewed, or take a review back."
    expect intruders.review(pair, "2027-01-11", "2027-01-20") fails e and e.message == refusal
    expect intruders.take_back(pair, "2027-01-01") fails e and e.message == refusal
  })
}

test "when two reviews and a correction race, the corrected days never end up reviewed" {
  set_time_limit(2m)
  play(() => {
    simulate(only: [], () => {
      (team, (bo, _), (cy, _)) = (Team(), invited("bo", :analyst), invited("cy", :analyst))
      pair = team.add_late_pair()
      (seen, was) =
        (team.stretch_at(pair, "2027-01-01"), team.official_from(pair.rate, "2027-01-01"))
      marking = Server.reviews.mark(pair, Seen.of(seen), seen.first, seen.last, "Checked.")
      change = Edit.of(was, OfficialValue { ..was, value: 18 })
      statuses = tasks.map_index(3, i => match i {
        0 => bo.post_call(marking).status()
        1 => cy.post_call(marking).status()
        else =>
          team.ana.post_call(Server.official.correct(pair.rate, was.from, change, "Typo")).status()
      })

      reviews = statuses[..2].count(status => status == 200)
      expect statuses[2] == 200 and reviews <= 1
      expect team.stretches(pair)[0]
        == "1 – 20 Jan 2027: 16% for 18%, {if reviews == 1 { "reopened" } else { "unreviewed" }}"
    })
  })
}
