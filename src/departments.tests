import test_tabs { css }
import server/scenarios { anonymous }
import ./account { joined, signed_in }
import ./main { play }

test "departments are listed by name, and two can't share one" with scenarios, test_tabs {
  play(() => {
    tab = signed_in("admin").open_tab("/")
    expect tab.is_visible("There are no departments yet.")
    for (name, days) in [("Fundraising", "20"), ("Events", "12"), (" events", "5")] {
      tab.click("Add a department")
      tab.type("Name", name)
      tab.type("Days each quarter", days)
      tab.click("Add")
    }

    expect tab.is_visible("There's already a department with that name.")
    expect tab.texts(css("td")) == ["Events", "12", "Fundraising", "20"]
  })
}

test "only a lead adds a department, and a visitor can't list them" with scenarios {
  play(() => {
    expect joined("ann").send(Server.departments.add("Mine", 999)) fails e and e.kind is :forbidden
    expect anonymous().send(Server.departments.list()) fails e and e.kind is :signed_out
  })
}
