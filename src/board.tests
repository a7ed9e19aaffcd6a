import test_tabs { css }
import server/scenarios
import ./charity { charity, post }
import ./main { play }

with scenarios

test "a search that matches nothing says so under both headings" with test_tabs {
  play(() => {
    cast = charity(events_days: 20)
    for title in ["Supporter map", "Shop map", "Route map", "Venue map", "Office map"] {
      _ = post(cast.fay, title)
    }

    tab = cast.eve.open_tab("/requests")
    tab.type("Search the board", "zebra")
    no_match = "Nothing here matches your search."
    expect tab.texts(css("#open > *")) == ["Open for pledges", no_match]
    expect tab.texts(css("#unpriced > *")) == ["Waiting for a price", no_match]
  })
}
