// A developer's edit can't take wrong days off the list before an analyst has seen them.
import server/scenarios
import ./main { play }
import ./team { Team }

with scenarios

test "a backdated installation leaves the wrong days on the list" {
  play(() => {
    team = Team()
    pair = team.add_counter()
    team.move(pair, "2027-02-21", "2027-02-01")
    expect team.stretches(pair) == ["1 – 20 Feb 2027: 16% for 16%, held"]
  })
}
