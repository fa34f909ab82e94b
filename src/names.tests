import server/scenarios
import ./main { play }
import ./team { Team }

with scenarios

test "a name that was pasted with a stray space isn't taken for a new one" {
  play(() => {
    team = Team()
    _ = (team.add_rate("General IVA"), team.add_calculator("Payment plans"))
    gap = each("  ", "\u{a0}", " \u{200b}")
    expect team.add_rate("General{gap}IVA") fails e and e.message.contains("already a rate")
    expect team.add_calculator("Payment{gap}plans") fails e
      and e.message.contains("already a calculator")
  })
}
