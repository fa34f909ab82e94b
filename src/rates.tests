import test_tabs { css }
import server/scenarios
import ./main { play }
import ./people { invited }

test "an analyst adds rates, which are listed by name" with scenarios, test_tabs {
  play(() => {
    tab = invited("ana", :analyst).0.open_tab("/rates")
    expect tab.has_text(css("main"), "No rates yet")
    for name in ["UMA", "iva"] {
      tab.click("Add a rate")
      tab.type("Name", name)
      tab.click("Save")
      expect tab.texts(css("h1")) == [name]
      tab.click("Rates")
    }

    expect tab.texts(css(".row-link")) == ["iva", "UMA"]
  })
}

test "two rates can't share a name, whatever its case" with scenarios {
  play(() => {
    (ana, _) = invited("ana", :analyst)
    (iva, uma) = (RateDetails { name: "IVA" }, RateDetails { name: "UMA" })
    (iva_id, uma_id) = (ana.send(Server.rates.add(iva)), ana.send(Server.rates.add(uma)))
    lower = RateDetails { name: " iva" }
    expect ana.send(Server.rates.add(lower)) fails e and e.message.contains("already a rate")
    expect ana.send(Server.rates.update(uma_id, Edit.of(uma, lower))) fails e and e.field == "name"
    expect ana.send(Server.rates.update(iva_id, Edit.of(iva, lower))) == lower
  })
}

test "nobody else is offered that, or can do it" with scenarios, test_tabs {
  play(() => {
    (other, _) = invited("bo", each(:viewer, :developer, :admin))
    expect not other.open_tab("/rates").is_visible("Add a rate")
    expect other.send(Server.rates.add(RateDetails { name: "IVA" })) fails e
      and e.message == "Only an analyst can change rates and their official values."
  })
}
