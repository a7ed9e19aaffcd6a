import test_tabs { css }
import server/scenarios
import ./charity { charity, pledge, priced }
import ./main { play }

with scenarios

test "everyone sees each department's days, and its pledges from the newest on" with test_tabs {
  play(() => {
    cast = charity()
    (map, rota) = (priced(cast, cast.fay, "Map", 10), priced(cast, cast.eve, "Rota", 3))
    pledge(cast.fay, map, 4)
    pledge(cast.eve, map, 2)
    pledge(cast.eve, rota, 3)
    tab = cast.fay.open_tab("/departments")
    expect tab.texts(css("td"))
      == ["Events", "Eve", "", "12", "5", "7", "Fundraising", "Fay", "", "20", "4", "16"]
    for i, days in [3, 2, 7] {
      block = css(".day-bar.color-2 span:nth-child({i + 1})")
      expect tab.attribute(block, "style") == "flex-grow: {days};"
    }

    tab.click("Events")
    expect tab.texts(css(".left")) == ["7 days left of 12"]
    expect tab.texts(css("td")) == [
      "Rota", "In the queue", "Mar 1, 2027", "Eve", "3",
      "Map", "Open for pledges", "Mar 1, 2027", "Eve", "2",
    ]

    own = cast.eve.open_tab(tab.address())
    own.click("Withdraw 2 days from Map")
    expect own.texts(css("td a")) == ["Rota"]
    own.visit("/departments/nowhere")
    expect own.is_visible("There's no such department.")
  })
}
