import server/access_test { Customer }
import server/request_search
import server/scenarios { anonymous }
import server/two_worlds
import ./account { signed_in }
import ./main { play }
import ./people { invited }
import ./state { Pair }
import ./team { Team }

// The whole team shares one register. So this fails if a role can use what it shouldn't, or if a
// visitor can see anything. It finds each export by itself, including any that's added later.
test "each role is kept to its own work" with scenarios {
  set_time_limit(5m)
  access_test.run(play, set_up_team, [:shared("/*")])
}

// This sends generated requests as each role, moves the clock and restarts the server. It fails if
// one breaks a rule or panics, which would mean that a mutation is missing a refusal.
test "no request breaks a rule" (seed: request_search.Seed) with scenarios {
  set_time_limit(5m)
  request_search.run(play, seed, set_up_team)
}

// This plays a scene twice, changing only a secret, and fails if any route then sends an outsider
// something different.
test "only an admin can tell what someone's email address is" with scenarios {
  set_time_limit(5m)
  two_worlds.run(play, worlds => {
    (admin, (bo, _)) = (signed_in("admin"), invited("bo", :analyst))
    _ = worlds.secretly_either(
      owner: admin,
      outsiders: [bo, anonymous()],
      () => admin.post_call(Server.people.invite("Ann", "ann@example.com", :viewer)),
      () => admin.post_call(Server.people.invite("Ann", "amy@example.com", :viewer)),
    )
  })
}

// A role is refused everything but what's listed, so a new route has to be added to one of these.
const for_visitors = """
  /_calls/account/join /_calls/account/sign_in /_calls/reset/* /_calls/session /_calls/sign_out
  """

const for_everyone = """
  /_calls/* except {for_visitors} /_calls/account/*
  /_calls/journal/list /_calls/rates/list /_calls/rates/one
  /_calls/calculators/list /_calls/calculators/one /_calls/reports/list /_calls/reports/one
  /_calls/reviews/stretch /_calls/previews/* /_calls/cases/* /_calls/loads/list
  """

const for_analysts = """
  /_calls/rates/* /_calls/official/* /_calls/reviews/* /_calls/checks/* /_calls/loads/withdraw
  /_calls/corrections/*
  """

const for_developers = "/_calls/calculators/* /_calls/installed/* /_calls/loads/add"

fn set_up_team(name: Str) -> Customer {
  admin = signed_in("admin")
  (analyst, _) = invited(name, :analyst)
  (developer, _) = invited("dev-{name}", :developer)
  (viewer, _) = invited("viewer-{name}", :viewer)
  (leaver, leaver_id) = invited("left-{name}", :analyst)
  admin.send(Server.people.set_disabled(leaver_id, true))

  // This gives the test a wrong stretch and a reviewed one to work on.
  team = Team { ana: copy analyst, dev: copy developer }
  pair = Pair {
    rate: team.add_rate("IVA {name}"),
    calculator: team.add_calculator("Invoices {name}"),
  }

  team.enter_official(pair.rate, "2027-01-01", 17, announced: "2027-01-09")
  team.correct_official(pair.rate, "2027-01-01", 18)
  team.install(pair, "2027-01-02", 16)
  team.move_installation(pair, "2027-01-02", "2027-01-01")
  _ = team.add_rate("Unused {name}")
  team.review(pair, "2027-01-01", "2027-01-10")
  team.take_back(pair, "2027-01-01")
  team.review(pair, "2027-01-01", "2027-01-05")
  _ = team.load(pair.calculator, ["A1,2027-01-20", "A2,2027-01-21", "A3,2027-02-01"])
  team.check(pair, "A1", :refund(5))
  _ = team.check_rest(pair, "2027-01-20")
  _ = team.load(pair.calculator, ["A4,2027-01-22", "A5,2027-01-07", "B-{name},2027-01-23"])
  team.correct_day("B-{name}", "2027-01-24")

  Customer {
    people: [copy analyst, copy developer, copy viewer],
    staff: [copy admin],
    staff_only: ["/_calls/people/*"],
    refused: [
      (analyst, "{for_everyone} {for_analysts}"),
      (developer, "{for_everyone} {for_developers}"),
      (viewer, for_everyone),
      (admin, "{for_everyone} /_calls/people/*"),
      (leaver, "/cases.csv /stretches.csv /_calls/* except {for_visitors}"),
    ],
  }
}
