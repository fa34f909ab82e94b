import calls { Edit }
import random
import random { Rng }
import tasks
import test_tabs { css }
import server/scenarios
import ./account { signed_in }
import ./calculators { CalculatorDetails }
import ./main { play }
import ./people
import ./rates { RateDetails }
import ./team { Team }
import ./cases

with scenarios

test "a name that was pasted with a stray space isn't taken for a new one" {
  play(() => {
    team = Team()
    _ = (team.add_rate("General IVA"), team.add_calculator("Payment plans"))
    gap = each("  ", "\u{a0}", " \u{200b}")
    expect team.add_rate("General{gap}IVA") fails e and e.message.contains("already a rate")
    expect team.add_calculator("Payment{gap}plans") fails e
      and e.message.contains("already a calculator")
  })
}

test "a rate, a calculator and a person may have each other's names" with test_tabs {
  play(() => {
    team = Team()
    _ = team.add_cases()
    edited = RateDetails { name: "Counter", unit: :pesos, description: "Income tax" }
    isr = team.add_rate("ISR", :percent)
    _ = team.ana.send(Server.rates.update(isr, Edit.of(RateDetails { name: "ISR" }, edited)))
    expect team.ana.open_tab("/journal").texts(css(".deed"))[0]
      == "ana renamed “ISR” to “Counter” and changed the unit from percent to pesos and edited the description."
    expect team.add_calculator("ana") succeeds
  })
}

// Each list has several ways to type one word. The last word is the first two run together.
const spellings: List<List<Text>> = [
  ["IVA", "iva", "I\u{ad}VA", "\u{200e}Iva\u{200b}"],
  ["Nómina", "NÓMINA", "No\u{301}mina", "Nó\u{2060}mina"],
  ["Nomina", "nomina"],
  ["IVANómina"],
]

const gaps: List<Text> = [" ", "  ", "\u{a0}", "\t", "\n", "\u{202f}", " \u{200b} "]

fn spell(edit rng: Rng, words: [Int]) -> Text {
  var name = ""
  for word in words {
    if not name.is_empty() or rng.chance(0.2) { name.add(gaps[rng.below(gaps.size)]) }
    name.add(spellings[word][rng.below(spellings[word].size)])
  }

  name
}

test "a name is refused exactly when another has the same words" (seed: u64) {
  play(() => {
    team = Team()
    var rng = random.new(seed), taken = Set<List<Int>>()
    for step in 0..30 {
      words = List.filled_by(rng.between(1, 2), _ => rng.below(spellings.size))
      name = spell(edit rng, words)
      (rate, calculator) = (RateDetails { name }, CalculatorDetails { name })
      replies = if rng.chance(0.5) {
        [
          team.ana.post_call(Server.rates.add(rate)),
          team.dev.post_call(Server.calculators.add(calculator)),
        ]
      } else {
        draft = "Draft {step}"
        renamed_rate =
          Server.rates.update(team.add_rate(draft), Edit.of(RateDetails { name: draft }, rate))
        renamed_calculator = Server.calculators.update(
          team.add_calculator(draft),
          Edit.of(CalculatorDetails { name: draft }, calculator),
        )
        [team.ana.post_call(renamed_rate), team.dev.post_call(renamed_calculator)]
      }

      expected = if taken.add(words) { 200 } else { 400 }
      for reply in replies { expect reply.status() == expected }
    }
  })
}

// Inviting an address again gives it the new name, and frees the old one.
test "an invitation is refused exactly when someone else's name has the same words" (seed: u64) {
  play(() => {
    admin = signed_in("admin")
    var rng = random.new(seed), invitees = Map<Text, List<Int>>()
    for _ in 0..30 {
      email = "guest{rng.below(5)}@example.com"
      if rng.chance(0.15) and invitees.swap_remove(email) is not none {
        listed = admin.send(Server.people.list()).first_where(it => it.email == email)
        admin.send(Server.people.withdraw(listed?.id else panic("they were invited")))
        continue
      }

      words = List.filled_by(if rng.chance(0.7) { 1 } else { 2 }, _ => rng.below(spellings.size))
      is_taken = invitees.any((other, theirs) => other != email and theirs == words)
      reply = admin.post_call(Server.people.invite(spell(edit rng, words), email, :analyst))
      expect reply.status() == if is_taken { 400 } else { 200 }
      if not is_taken { invitees[email] = words }
    }
  })
}

test "when invitations for one name race, just one is sent" {
  play(() => {
    simulate(only: [], () => {
      admins = [signed_in("admin"), signed_in("admin"), signed_in("admin")]
      statuses = tasks.map_index(3, i => {
        admins[i].post_call(Server.people.invite("Ana", "ana{i}@example.com", :analyst)).status()
      })

      expect statuses.sorted() == [200, 400, 400]
    })
  })
}

// ## Characters that change the direction of text

test "a name that turns text around is refused, and one with accents isn't" {
  play(() => {
    team = Team()
    iva = team.add_pair()
    (name, status) = each(("\u{202e}AVI\u{202c}", 400), ("Año Señal", 200))
    renamed_rate = Edit.of(RateDetails { name: "IVA" }, RateDetails { name })
    renamed_calculator = Edit.of(CalculatorDetails { name: "Invoices" }, CalculatorDetails { name })
    reply = match each(0..5) {
      0 => team.ana.post_call(Server.rates.add(RateDetails { name }))
      1 => team.ana.post_call(Server.rates.update(iva.rate, renamed_rate))
      2 => team.dev.post_call(Server.calculators.add(CalculatorDetails { name }))
      3 => team.dev.post_call(Server.calculators.update(iva.calculator, renamed_calculator))
      else => signed_in("admin").post_call(Server.people.invite(name, "bo@example.com", :viewer))
    }

    expect reply.status() == status and reply.contains("an invisible character") == (status == 400)
  })
}

test "a file with a folio that turns text around is refused whole, naming its line" {
  play(() => {
    team = Team()
    calculator = team.add_cases().iva.calculator
    expect team.load(calculator, ["B1,2027-02-12", "A9\u{202e},2027-02-12"]) fails e
      and e.message.starts_with("Line 3: The folio has an invisible character")
    expect team.dev.send(Server.cases.search("B1")).is_empty()
  })
}
