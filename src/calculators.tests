import test_tabs { css }
import server/scenarios
import ./main { play }
import ./people { invited }
import ./team { Team }

with scenarios

test "a developer adds a calculator and renames it" with test_tabs {
  play(() => {
    tab = Team().dev.open_tab("/calculators")
    expect tab.has_text(css("main"), "No calculators yet")
    tab.click("Add a calculator")
    tab.type("Name", "Payrol")
    tab.click("Save")
    tab.click("Edit details")
    tab.type("Name", "Payroll")
    tab.type("Description", "Withholding on wages")
    tab.click("Save")
    expect tab.texts(css("main hgroup > *")) == ["Payroll", "Withholding on wages"]

    tab.click("Its journal")
    expect tab.texts(css(".deed")) == [
      "dev renamed “Payrol” to “Payroll” and edited the description.",
      "dev added the calculator.",
    ]
  })
}

test "two calculators can't share a name, whatever its case" {
  play(() => {
    team = Team()
    _ = team.add_calculator("Nómina")
    expect team.add_calculator("NÓMINA") fails e and e.message.contains("already a calculator")
  })
}

test "nobody else is offered that, or can do it" with test_tabs {
  play(() => {
    (other, _) = invited("bo", each(:viewer, :analyst, :admin))
    expect not other.open_tab("/calculators").is_visible("Add a calculator")
    expect other.send(Server.calculators.add(CalculatorDetails { name: "Payroll" })) fails e
      and e.message == "Only a developer can change calculators and what's installed in them."
  })
}
