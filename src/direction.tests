// Nothing that people type may change how the words around it read, on any screen.
import calls { Edit, Seen }
import test_tabs { BrowserTab, css }
import unicode
import server/scenarios
import server/scenarios { anonymous, checkpoint }
import ./account { mailed_code, signed_in }
import ./calculators { CalculatorDetails }
import ./installed { Installation }
import ./main { play }
import ./official { OfficialValue }
import ./rates { RateDetails }
import ./reading { pair_address, stretch_address }
import ./roles { Role }
import ./state { Pair }
import ./team { Team, date }
import ./people
import ./reset
import ./reviews

with scenarios, test_tabs

// These move the numbers and signs beside them, unless they're isolated: a Hebrew letter, an Arabic
// letter and digit, an Adlam letter, and two invisible marks.
const right_to_left = "\u{5d0}\u{627}\u{661}\u{1e900}\u{200f}\u{61c}"

// Any of these could end an isolate early, or keep it from ending.
const controls = "\u{2069}\u{202c}\u{202a}\u{202b}\u{202d}\u{2066}\u{2068}\u{2067}\u{202e}"

// The text that follows the first place where the direction could spill out of what was typed.
fn first_spill(shown: Str) -> Text? {
  var is_isolated = false
  for (at, c) in unicode.char_indices(shown) {
    if c == (if is_isolated { '\u{2069}' } else { '\u{2068}' }) {
      is_isolated = not is_isolated
      continue
    }

    // The end of a paragraph ends an isolate too.
    harmful = controls + if is_isolated { "\u{2029}\u{85}" } else { right_to_left }
    if harmful.contains("{c}") { return Text(shown[at..].first_bytes(100)) }
  }

  if is_isolated { "An isolate never ends." } else { none }
}

fn expect_no_spill(tab: BrowserTab) {
  expect first_spill(tab.texts(css("body")).join("")) is none
  expect first_spill(tab.title()) is none
}

fn invited_as(name: Str, email: Str, role: Role) -> scenarios.TestClient {
  since = checkpoint()
  signed_in("admin").send(Server.people.invite(name, "{email}@example.com", role))
  anonymous().send(Server.reset.set_password(mailed_code(email, since), "a-password"))
  signed_in(email)
}

// Every name and the folio end in `in_names`, and all other text in `in_notes`.
fn fill_register(in_names: Str, in_notes: Str) -> (Team, Pair) {
  team = Team {
    ana: invited_as("Ana{in_names}", "ana", :analyst),
    dev: invited_as("Dev{in_names}", "dev", :developer),
  }

  (name, note) = ("Name{in_names}", "Note{in_notes}")
  (rate, calculator) = (team.add_rate("Old{in_names}"), team.add_calculator("Old{in_names}"))
  _ = team.ana.send(
    Server.rates.update(
      rate,
      Edit.of(RateDetails { name: "Old{in_names}" }, RateDetails { name, description: note }),
    )
  )
  _ = team.dev.send(
    Server.calculators.update(
      calculator,
      Edit.of(
        CalculatorDetails { name: "Old{in_names}" },
        CalculatorDetails { name, description: note },
      ),
    )
  )

  // There are days with no official value, wrong days until today, and a change to come.
  pair = Pair { rate, calculator }
  for from in ["2027-02-01", "2027-04-01"] {
    value = OfficialValue { from: date(from), value: 16, source: note }
    team.ana.send(Server.official.enter(rate, Seen.of(:percent), value, note))
  }

  used = Installation { from: date("2027-01-01"), in_use: :using(15), release: note }
  team.dev.send(Server.installed.record(pair, Seen.of(:percent), used, note))
  seen = Seen.of(team.stretch_at(pair, "2027-02-01"))
  team.ana.send(Server.reviews.mark(pair, seen, date("2027-02-01"), date("2027-02-02"), note))
  _ = team.load(calculator, ["A{in_names},2027-02-12"])
  team.check(pair, "A{in_names}", :refund(120.50))
  team.correct_day("A{in_names}", "2027-02-13")
  (team, pair)
}

test "no screen or dialog lets a name, a folio or a note turn the words around it" {
  set_time_limit(2m)
  play(() => {
    in_names = each("x{right_to_left}\u{2029}\u{5d0}x", "x\u{200f}x")
    (team, pair) =
      fill_register(in_names, each("{controls}x", "{controls}{right_to_left}\u{85}\u{5d0}"))
    (ana, dev, admin) =
      (team.ana.open_tab("/"), team.dev.open_tab("/"), signed_in("admin").open_tab("/"))
    Pair { rate, calculator } = pair

    screens: List<(BrowserTab, Text, List<Text>)> = [
      (ana, "/", []),
      (ana, "/journal", []),
      (ana, "/rates", []),
      (
        ana,
        "/rates/{rate}",
        [
          "Enter a value",
          "Correct the value from 1 Feb 2027",
          "Withdraw the value from 1 Feb 2027",
        ],
      ),
      (
        dev,
        pair_address(pair),
        [
          "Record an installation",
          "Correct the installation of 1 Jan 2027",
          "Withdraw the installation of 1 Jan 2027",
        ],
      ),
      (ana, "/calculators", []),
      (ana, "/calculators/{calculator}", [css("button[data-tip=Withdraw]")]),
      (dev, "/calculators/{calculator}", ["Load cases", "Record an installation"]),
      (ana, "/stretches", []),
      (ana, stretch_address(pair, "2027-02-01"), []),
      (ana, stretch_address(pair, "2027-02-13"), [css(".cases td button")]),
      (
        ana,
        "/cases?folio=A{in_names}",
        [css(".found-case header button"), css(".found-case li button")],
      ),
      (admin, "/people", []),
    ]

    // Each button opens a dialog or a menu.
    for (tab, address, buttons) in screens {
      tab.visit(address)
      expect_no_spill(tab)
      for button in buttons {
        tab.click(button)
        expect_no_spill(tab)
        tab.press("escape")
      }
    }

    expect team.load(calculator, ["A{in_names},2027-02-14"]) fails e
      and e.message.contains("is already on")
      and first_spill(e.message) is none
  })
}
