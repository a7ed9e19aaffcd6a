// Follows the example in README.md, press by press.
import test_tabs { BrowserTab, css, open_tab }
import server/scenarios { checkpoint }
import ./logins { mailed_code, sign_in_by_form }
import ./main { play }

with scenarios

fn switch_to(tab: BrowserTab, name: Str) {
  tab.click("Sign out")
  sign_in_by_form(tab, name, "a-password")
}

test "two departments pool their days on one request, as README.md shows" with test_tabs {
  play(() => {
    (tab, since) = (open_tab("/"), checkpoint())
    sign_in_by_form(tab, "admin", "a-password")
    tab.click("Departments")
    for department in ["Fundraising", "Events"] {
      tab.click("Add a department")
      tab.type("Name", department)
      tab.type("Days each quarter", "20")
      tab.click("Add")
    }

    tab.click("People")
    for (name, department) in [("Fay", "Fundraising"), ("Eve", "Events")] {
      tab.click("Invite someone")
      tab.type("Their name", name)
      tab.type("Their email", "{name.lower_ascii()}@example.com")
      tab.type("Department", department)
      tab.click("Invite")
    }

    for name in ["fay", "eve"] {
      tab.visit("/reset#{mailed_code(name, since)}")
      tab.type("Password", "a-password")
      tab.click("Set password")
    }

    tab.click("Sign in with it")
    sign_in_by_form(tab, "fay", "a-password")
    tab.click("Post a request")
    tab.type("Title", "Supporter map")
    tab.type("What do you need, and why?", "To see where our supporters live.")
    tab.click("Post request")

    switch_to(tab, "admin")
    tab.click(css("#unpriced a", text: "Supporter map"))
    tab.type("Price in days", "10")
    tab.click("Set price")

    switch_to(tab, "fay")
    tab.click(css("#followed a", text: "Supporter map"))
    tab.type("Days to pledge", "6")
    tab.click("Pledge")
    expect tab.has_text(css("aside"), "Fundraising has 14 days left.")

    switch_to(tab, "eve")
    expect tab.is_visible("You could put this in the queue for 4 days.")
    tab.click("Complete it with 4 days: Supporter map")
    tab.click("Pledge 4 days")
    tab.click("Queue")
    expect tab.texts(css("#waiting h3")) == ["Supporter map"] and tab.texts(css(".marker")) == ["1"]
    expect tab.texts(css(".backers > span")) == ["Fundraising 6", "Events 4"]
  })
}
