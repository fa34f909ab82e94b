import test_tabs { BrowserTab, css, open_tab }
import server/scenarios { TestClient, anonymous, checkpoint, wait }
import ./account { mailed_code, signed_in }
import ./main { play }
import ./people
import ./rates { RateDetails }
import ./reading { journal_entries }
import ./reset
import ./roles { Role }
import ./journal

// Returns someone whom the admin has invited, and their account's id.
pub fn invited(name: Str, role: Role = :viewer) -> (TestClient, Text) {
  (admin, since) = (signed_in("admin"), checkpoint())
  admin.send(Server.people.invite(name, "{name}@example.com", role))
  anonymous().send(Server.reset.set_password(mailed_code(name, since), "a-password"))
  (signed_in(name), id_of(admin, name))
}

fn id_of(staff: TestClient, name: Str) -> Text {
  everyone = staff.send(Server.people.list())
  copy (everyone.first_where(it => it.email == "{name}@example.com") else panic("not listed")).id
}

fn invite_by_form(tab: BrowserTab, name: Str, email: Str, role: Str?) {
  tab.click("Invite someone")
  tab.type("Their name", name)
  tab.type("Their email", email)
  if role is some(chosen) { tab.type("Their role", chosen) }
  tab.click("Invite")
}

test "an admin invites an analyst, makes them a developer, and disables them"
    with scenarios, test_tabs {
  play(() => {
    (office, since) = (signed_in("admin").open_tab("/account"), checkpoint())
    office.click("People")
    invite_by_form(office, "ann", "ann@example.com", "analyst")
    anonymous().send(Server.reset.set_password(mailed_code("ann", since), "a-password"))

    ann = signed_in("ann")
    expect ann.send(Server.account.me()).allowed
      == [:edit_official, :review, :check_cases, :correct_cases, :withdraw_loads]
    office.click("Change ann@example.com")
    office.click("Make developer")
    expect ann.send(Server.account.me()).allowed == [:edit_installed, :load_cases]
    office.click("Change ann@example.com")
    office.click("Disable")
    expect ann.send(Server.account.me()) fails e and e.kind is :signed_out
  })
}

test "only an admin can invite people, give a role or disable someone" with scenarios {
  play(() => {
    ((ann, ann_id), (_, bo_id)) =
      (invited("ann", each(:viewer, :developer, :analyst)), invited("bo"))
    inviting = Server.people.invite("cy", "cy@example.com", :viewer)
    expect ann.send(inviting) fails e and e.kind is :forbidden
    expect ann.send(Server.people.set_role(ann_id, :analyst)) fails e and e.kind is :forbidden
    expect ann.send(Server.people.set_disabled(bo_id, true)) fails e and e.kind is :forbidden
  })
}

test "an admin can disable another, even the first, but not themselves" with scenarios {
  play(() => {
    ((ann, ann_id), first) = (invited("ann", :admin), signed_in("admin"))
    ann.send(Server.people.set_disabled(id_of(ann, "admin"), true))
    expect first.send(Server.people.list()) fails e and e.kind is :signed_out
    expect ann.send(Server.people.set_disabled(ann_id, true)) fails e and e.kind is :forbidden
  })
}

// The journal keeps an author's id, and shows the name that's saved under it.
test "an admin can't change or erase the name that someone's changes are under" with scenarios {
  play(() => {
    ((ann, ann_id), admin) = (invited("ann", :analyst), signed_in("admin"))
    _ = ann.send(Server.rates.add(RateDetails { name: "IVA" }))

    inviting = Server.people.invite("Bo", "ann@example.com", :developer)
    expect admin.send(inviting) fails e and e.code == "taken"
    expect admin.send(Server.people.withdraw(ann_id)) fails e and e.code == "in_use"
    expect ann.send(Server.account.me()).role == :analyst
    admin.send(Server.people.set_disabled(ann_id, true))
    expect admin.send(inviting) fails e and e.code == "taken"
    expect admin.send(Server.people.withdraw(ann_id)) fails e and e.code == "in_use"
    expect journal_entries(admin).map(it => it.author) == ["Admin", "ann", "Admin"]
  })
}

test "an invitation that's withdrawn lets nobody in" with scenarios {
  play(() => {
    (admin, since) = (signed_in("admin"), checkpoint())
    admin.send(Server.people.invite("Ann", "ann@example.com", :analyst))
    code = mailed_code("ann", since)
    admin.send(Server.people.withdraw(id_of(admin, "ann")))
    expect anonymous().send(Server.reset.set_password(code, "a-password")) fails e
      and e.code == "bad-link"
    expect admin.send(Server.people.list()).map(it => it.name) == ["Admin"]
  })
}

test "an invitation is refused if someone else has that name, even once they're disabled"
    with scenarios, test_tabs {
  play(() => {
    (admin, since) = (signed_in("admin"), checkpoint())
    admin.send(Server.people.invite("Ana", "ana@example.com", :analyst))
    anonymous().send(Server.reset.set_password(mailed_code("ana", since), "a-password"))
    if each(false, true) {
      admin.send(Server.people.set_disabled(id_of(admin, "ana"), true))
    }

    tab = admin.open_tab("/people")
    invite_by_form(tab, " ANA ", "other@example.com", "analyst")
    expect tab.texts(css(".field-error")) == ["Someone else already has that name."]
    expect admin.send(Server.people.list()).size == 2
    wait(1m)
    expect since.outgoing_calls("MAIL other@example.com").is_empty()
  })
}

test "everyone can read who was given which role, and by whom, but no email address"
    with scenarios, test_tabs {
  play(() => {
    (vera, _) = invited("vera")
    office = signed_in("admin").open_tab("/people")
    for _ in 0..2 {
      invite_by_form(office, "Luis", "luis@example.com", "developer")
    }

    for choice in [
      "Make analyst",
      "Make developer",
      "Disable",
      "Enable",
      "Withdraw the invitation",
    ] {
      office.click("Change luis@example.com")
      office.click(choice)
    }

    tab = vera.open_tab("/journal")
    expect tab.texts(css(".deed")).reversed() == [
      "Admin invited vera as a viewer.",
      "Admin invited Luis as a developer.",
      "Admin invited Luis as a developer.",
      "Admin changed the role of Luis from developer to analyst.",
      "Admin changed the role of Luis from analyst to developer.",
      "Admin disabled the account of Luis, a developer.",
      "Admin enabled the account of Luis, a developer.",
      "Admin withdrew the invitation of Luis as a developer.",
    ]
    expect not vera.post_call(Server.journal.list(none, none, none)).contains("@")
  })
}

test "a request that's refused, or that changes nothing, isn't in the journal" with scenarios {
  play(() => {
    ((_, id), admin) = (invited("ann", :analyst), signed_in("admin"))
    admin.send(Server.people.set_role(id, :analyst))
    admin.send(Server.people.set_disabled(id, false))
    expect admin.send(Server.people.set_role("nobody", :analyst)) fails e and e.kind is :not_found
    expect admin.send(Server.people.set_role(id_of(admin, "admin"), :analyst)) fails e
      and e.kind is :forbidden
    expect journal_entries(admin).map(it => it.deed) == ["invited ann as an analyst"]
  })
}

test "an invitation isn't sent again until a role has been chosen" with scenarios, test_tabs {
  play(() => {
    admin = signed_in("admin")
    tab = admin.open_tab("/people")
    invite_by_form(tab, "Luis", "luis@example.com", "developer")
    invite_by_form(tab, "Luis", "luis@example.com", none)
    expect tab.texts(css(".role")) == ["admin", "developer"]
    expect tab.value("Their role") == "" and tab.count(css(".field-error")) == 1
    expect journal_entries(admin).size == 1
  })
}

test "an invitation gives just the role that was chosen in it, whatever came before"
    with scenarios, test_tabs {
  play(() => {
    tab = signed_in("admin").open_tab("/people")
    earlier = Role.all[each(0..Role.all.size)]
    for chosen in Role.all {
      invite_by_form(tab, "Luis", "luis@example.com", earlier.name)
      invite_by_form(tab, "Luis", "luis@example.com", none)
      expect tab.value("Their role") == "" and tab.texts(css(".role"))[1] == earlier.name
      tab.type("Their role", chosen.name)
      tab.click("Invite")
      expect tab.texts(css(".role"))[1] == chosen.name
    }
  })
}
