import test_tabs { css }
import server/scenarios { anonymous, wait }
import ./charity { allotting_to_events, charity, days_left, pledge, priced }
import ./logins { invited, signed_in }
import ./main { play }

test "departments are listed by name, and two can't share one" with scenarios, test_tabs {
  play(() => {
    tab = signed_in("admin").open_tab("/departments")
    expect tab.is_visible("There are no departments yet.")
    for (name, days) in [("Fundraising", "20"), ("Events", "12"), (" events", "5")] {
      tab.click("Add a department")
      tab.type("Name", name)
      tab.type("Days each quarter", days)
      tab.click("Add")
    }

    expect tab.is_visible("There's already a department with that name.")
    expect tab.texts(css("td")) == [
      "Events", "No head yet", "", "12", "0", "12", "Change", "Fundraising", "No head yet", "",
      "20", "0", "20", "Change",
    ]
  })
}

test "nor can two have names that are drawn the same" with scenarios {
  play(() => {
    lead = signed_in("admin")
    _ = lead.send(Server.departments.add("Major Gifts", 10))
    twin: Str = each("Major  Gifts", "Major\u{a0}Gifts", "Major Gifts\u{200b}")
    expect lead.send(Server.departments.add(twin, 10)) fails e and e.message.contains("already")

    events = lead.send(Server.departments.add("Events", 10))
    shown = lead.send(Server.departments.settings(events))
    renaming = Server.departments.change(events, Edit.of(shown, Settings { ..shown, name: twin }))
    expect lead.send(renaming) fails e and e.message.contains("already")
  })
}

test "only a lead adds a department, and a visitor can't list them" with scenarios {
  play(() => {
    expect invited("ann").0.send(Server.departments.add("Mine", 999)) fails e
      and e.kind is :forbidden
    expect anonymous().send(Server.departments.list()) fails e and e.kind is :signed_out
  })
}

test "an allowance for this quarter gives way to the usual one in the next"
    with scenarios, test_tabs {
  play(() => {
    lead = signed_in("admin")
    _ = invited("eve", :head, lead.send(Server.departments.add("Events", 10)))
    tab = lead.open_tab("/departments")
    tab.click("Change Events")
    tab.type("Name", "Galas")
    tab.type("Days for Jan–Mar 2027", "14")
    tab.type("Days for each later quarter", "8")
    tab.click("Save")
    expect tab.texts(css("td")) == ["Galas", "eve", "", "14", "0", "14", "Change"]
    tab.close()

    wait(24h * 31)
    expect signed_in("eve").send(Server.departments.list())[0].left == 8
  })
}

test "an allowance can come down to what's pledged, but no further" with scenarios {
  play(() => {
    cast = charity()
    pledge(cast.eve, priced(cast, cast.fay, "Map", 10), 6)
    expect cast.lead.send(allotting_to_events(cast.lead, 5)) fails e
      and e.message == "They've already pledged 6 days this quarter."
    _ = cast.lead.send(allotting_to_events(cast.lead, 6))
    expect days_left(cast.eve) == 0
  })
}

test "a form that was opened last quarter can't set this quarter's allowance" with scenarios {
  play(() => {
    id = signed_in("admin").send(Server.departments.add("Events", 10))
    shown = signed_in("admin").send(Server.departments.settings(id))
    wait(24h * 31)
    change = Server.departments.change(id, Edit.of(shown, Settings { ..shown, allowance: 50 }))
    expect signed_in("admin").send(change) fails e and e.code == "changed_elsewhere"
  })
}
