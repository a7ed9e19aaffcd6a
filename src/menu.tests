import test_tabs { BrowserTab, css }
import server/scenarios
import ./charity { charity, details, priced }
import ./logins { invited }
import ./main { play }

with scenarios

// Each link opens the screen that has this title.
table title_for(label: Str) -> Str {
  "Queue" => "Build queue"
  else    => label
}

fn expect_to_open(tab: BrowserTab, label: Str) {
  tab.click(css("nav a", text: label))
  expect tab.title() == title_for(label)
  expect tab.texts(css("nav a[aria-current=page]")) == [label]
}

test "each link in the menu opens its screen, wide or on a phone" with test_tabs {
  set_time_limit(5m)
  play(() => {
    cast = charity()
    (client, is_lead) = each((cast.fay, false), (cast.dev, false), (cast.lead, true))
    tab = client.open_tab("/queue")
    tab.resize(each(1280, 390), 800)
    for label in ["Board", "Queue", "Departments"] { expect_to_open(tab, label) }
    if is_lead { expect_to_open(tab, "People") }
    expect_to_open(tab, "Overview")
    expect tab.address() == "/" and not tab.overflows_horizontally(css("html"))
  })
}

// This reads the links from the menu, so it tries any that's added later.
test "whoever is shown a link in the menu can follow it from every screen" with test_tabs {
  set_time_limit(5m)
  play(() => {
    cast = charity()
    map = priced(cast, cast.fay, "Map", 10)
    department = details(cast.fay, map).card.department.id
    tab = each(cast.fay, cast.dev, cast.lead, invited("Olly").0).open_tab("/")
    labels = tab.texts(css("nav a"))
    expect labels.size >= 4

    var addresses: List<Text> = [
      "/", "/requests", "/requests/all", "/requests/new", "/requests/{map}", "/queue",
      "/departments", "/departments/{department}", "/account",
    ]
    if labels.has("People") { addresses.push("/people") }
    for address in addresses {
      tab.visit(address)
      for label in labels {
        expect_to_open(tab, label)
        if tab.address() != address { tab.back() }
        expect tab.address() == address
      }
    }
  })
}
