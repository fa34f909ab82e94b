import calls { Edit }
import test_tabs { css }
import server/scenarios
import ./account { signed_in }
import ./main { play }
import ./people { invited }
import ./rates { RateDetails }
import ./reading { pair_address }
import ./team { Team }

test "the journal says who did what, and can be narrowed to one rate" with scenarios, test_tabs {
  play(() => {
    expect signed_in("admin").open_tab("/journal").is_visible("Nothing has been recorded yet.")
    ((ana, _), (vera, _)) = (invited("ana", :analyst), invited("vera"))

    (vat, iva) = (RateDetails { name: "VAT" }, RateDetails { name: "IVA" })
    id = ana.send(Server.rates.add(vat))
    _ = ana.send(Server.rates.add(RateDetails { name: "UMA" }))
    _ = ana.send(Server.rates.update(id, Edit.of(vat, iva)))
    _ = ana.send(Server.rates.update(id, Edit.of(iva, iva)))  // This changes nothing.

    tab = vera.open_tab("/journal")
    expect tab.texts(css(".subject")) == ["IVA", "UMA", "IVA", "People", "People"]
    expect tab.has_text(css(".journal small"), "#5 · 1 Mar 2027, 3:0")
    tab.visit("/journal?rate={id}")
    expect tab.texts(css(".deed")) == ["ana renamed “VAT” to “IVA”.", "ana added the rate."]
  })
}

test "the second page starts where the first one ends" with scenarios, test_tabs {
  play(() => {
    (ana, _) = invited("ana", :analyst)
    for number in 1..=42 {
      _ = ana.send(Server.rates.add(RateDetails { name: "Rate {number}" }))
    }

    tab = ana.open_tab("/journal")
    expect tab.texts(css(".subject")).last() == "Rate 3"
    tab.click("Older changes")
    expect tab.texts(css(".subject")) == ["Rate 2", "Rate 1", "People"]
  })
}

test "a correction that changes nothing says so, and doesn't drop its reason"
    with scenarios, test_tabs {
  play(() => {
    team = Team()
    pair = team.add_pair()
    (person, button) = each(
      (team.ana, "Correct the value from 1 Jan 2026"),
      (team.dev, "Correct the installation of 1 Jan 2026"),
    )
    tab = person.open_tab(pair_address(pair))
    tab.click(button)
    tab.type("Reason", "It should be 17%.")
    tab.click("Save")
    expect tab.has_text(css("dialog"), "This is the same as what's saved")
    expect tab.value("Reason") == "It should be 17%."

    tab.type("Value", "17")
    tab.click("Save")
    expect person.open_tab("/journal").texts(css("blockquote")) == ["It should be 17%."]
  })
}
