// A register that an earlier release saved, with things in it that no request can save now.
//
// That release ran `Team.add_cases`, and then:
// - loaded the folio A9 + U+202E on 12 February, which ana checked for IVA as a refund of $120.50
// - added the rate U+202E + AVI + U+202C and the calculator Till + U+202E
// - invited bo@example.com, as a viewer named Bo + U+202E
// - had A3 checked for IVA as a refund of $120.50, Counter's 16% moved to 25 February, and A3
//   corrected to 23 February, where its check lapsed and held nothing
import test_tabs { css }
import server/scenarios
import server/scenarios { wait }
import ./account { signed_in }
import ./main { play_with }
import ./state { Pair }
import ./team { Team }
import ./reports

const state_0: [u8] = embed "earlier_register/state.0"
const state_1: [u8] = embed "earlier_register/state.1"

// The scene is given the team, and IVA in Counter.
fn play_on_it(scene: fn(Team, Pair)) {
  play_with([("data/state.0", state_0), ("data/state.1", state_1)], () => {
    wait(5m)  // until the clock has passed its last change
    team = Team { ana: signed_in("ana"), dev: signed_in("dev") }
    scene(team, team.ana.send(Server.reports.list(none, none))[0].pair)
  })
}

test "an edit doesn't hide a lapsed refund that was saved on a day with no hold" with scenarios {
  play_on_it((team, iva) => {
    expect team.stretches(iva) == ["1 – 24 Feb 2027: 15% for 16%, unreviewed"]
    if each(true, false) {
      team.move(iva, "2027-02-25", "2027-02-21")
    } else {
      team.postpone(iva.rate, "2027-02-01", "2027-02-25")
    }

    expect team.cases_at(iva, "2027-02-23") == ["A3 lapsed refund 120.50"]
  })
}

test "a saved folio doesn't turn an analyst's entry backwards" with scenarios, test_tabs {
  play_on_it((team, _) => {
    deeds = team.ana.open_tab("/journal").texts(css(".deed"))
    expect deeds.has("ana checked folio A9, of 12 Feb 2027, as a refund of $120.50.")
  })
}
