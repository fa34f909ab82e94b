// A register that an earlier release saved, with things in it that no request can save now.
//
// That release ran `Team.add_cases`, and then:
// - loaded the folio A9 + U+202E on 12 February, which ana checked for IVA as a refund of $120.50
// - added the rate U+202E + AVI + U+202C and the calculator Till + U+202E
// - invited bo@example.com, as a viewer named Bo + U+202E
// - had A3 checked for IVA as a refund of $120.50, Counter's 16% moved to 25 February, and A3
//   corrected to 23 February, where its check lapsed and held nothing
import calls { Edit }
import test_tabs { css }
import server/scenarios
import server/scenarios { wait }
import ./account { signed_in }
import ./calculators { CalculatorDetails }
import ./main { play_with }
import ./rates { RateDetails }
import ./state { Pair }
import ./team { Team }
import ./reports
import ./people

const state_0: [u8] = embed "earlier_register/state.0"
const state_1: [u8] = embed "earlier_register/state.1"

// The scene is given the team, and IVA in Counter.
fn play_on_it(scene: fn(Team, Pair)) {
  play_with([("data/state.0", state_0), ("data/state.1", state_1)], () => {
    wait(5m)  // until the clock has passed its last change
    team = Team { ana: signed_in("ana"), dev: signed_in("dev") }
    scene(team, team.ana.send(Server.reports.list(none, none))[0].pair)
  })
}

test "an edit doesn't hide a lapsed refund that was saved on a day with no hold" with scenarios {
  play_on_it((team, iva) => {
    expect team.stretches(iva) == ["1 – 24 Feb 2027: 15% for 16%, unreviewed"]
    if each(true, false) {
      team.move_installation(iva, "2027-02-25", "2027-02-21")
    } else {
      team.move_official(iva.rate, "2027-02-01", "2027-02-25")
    }

    expect team.cases_at(iva, "2027-02-23") == ["A3 lapsed refund 120.50"]
  })
}

test "a saved folio doesn't turn an analyst's entry backwards" with scenarios, test_tabs {
  play_on_it((team, _) => {
    deeds = team.ana.open_tab("/journal").texts(css(".deed"))
    expect deeds.has("ana checked folio A9, of 12 Feb 2027, as a refund of $120.50.")
  })
}

test "a name or a folio that's already saved can still be worked with" with scenarios {
  play_on_it((team, iva) => {
    rate = team.ana.send(Server.rates.list())
        .first_where(it => it.id != iva.rate and it.details.name != "UMA")
      else panic("it's saved")
    described_rate = RateDetails { ..rate.details, description: "Not IVA." }
    expect team.ana.send(Server.rates.update(rate.id, Edit.of(rate.details, described_rate))).name
      == "\u{202e}AVI\u{202c}"

    till = team.dev.send(Server.calculators.list())[1]
    described_till = CalculatorDetails { ..till.details, description: "Retired." }
    expect team.dev.send(
      Server.calculators.update(till.id, Edit.of(till.details, described_till))
    ).name == "Till\u{202e}"
    expect signed_in("admin")
      .send(Server.people.invite("Bo\u{202e}", "bo@example.com", :analyst)) succeeds

    expect team.load(iva.calculator, ["A9\u{202e},2027-02-12", "B1,2027-02-12"]) == 1
    team.correct_day("A9", "2027-02-13")
    team.check(iva, "A9\u{202e}", :charge(1))
    expect team.page_at(iva, "2027-02-13").tally.to_charge == 1_00
  })
}
