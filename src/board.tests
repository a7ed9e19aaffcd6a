import test_tabs { css }
import server/scenarios
import ./charity { charity, pledge, post, priced }
import ./main { play }

with scenarios

test "the board puts the best backed first, and marks those that she could complete"
    with test_tabs {
  play(() => {
    cast = charity()
    _ = priced(cast, cast.fay, "Rota", 13)
    pledge(cast.fay, priced(cast, cast.fay, "App", 20), 8)
    pledge(cast.fay, priced(cast, cast.fay, "Map", 4), 3)
    tab = cast.eve.open_tab("/requests")
    expect tab.has_text(css("hgroup"), "You have 12 days left.")
    expect tab.texts(css("#open h3")) == ["Map", "App", "Rota"]
    expect tab.texts(css(".figures strong")) == ["1 to go", "12 to go", "13 to go"]
    expect tab.texts(css("li:has(.badge) h3")) == ["Map", "App"]
  })
}

test "a search that matches nothing says so under both headings" with test_tabs {
  play(() => {
    cast = charity(events_days: 20)
    for title in ["Supporter map", "Shop map", "Route map", "Venue map", "Office map"] {
      _ = post(cast.fay, title)
    }

    tab = cast.eve.open_tab("/requests")
    tab.type("Search the board", "zebra")
    no_match = "Nothing here matches your search."
    expect tab.texts(css("#open > *")) == ["Open for pledges", no_match]
    expect tab.texts(css("#unpriced > *")) == ["Waiting for a price", no_match]
  })
}
