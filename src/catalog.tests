import test_tabs { css }
import server/scenarios
import ./charity {
  abandon_call, charity, close_request, merge_call, pledge, post, priced, two_maps,
}
import ./main { play }

with scenarios

test "requests that have left the board can still be found" with test_tabs {
  play(() => {
    cast = charity()
    pledge(cast.fay, priced(cast, cast.fay, "Map", 4), 4)
    close_request(cast.dev, post(cast.eve, "Rota"))
    tab = cast.eve.open_tab("/requests")
    tab.click("All requests")
    expect tab.texts(css("td")) == [
      "Rota", "Events", "Closed", "Mar 1, 2027", "",
      "Map", "Fundraising", "In the queue", "Mar 1, 2027", "4",
    ]
  })
}

test "a head who is writing a request is shown those that sound like it" with test_tabs {
  play(() => {
    cast = charity()
    for title in ["Map of supporters", "Supporter survey", "Shift rota"] {
      _ = post(cast.fay, title)
    }

    close_request(cast.dev, post(cast.fay, "Shop map"))
    tab = cast.eve.open_tab("/requests/new")
    expect tab.count(css("#similar a")) == 0
    tab.type("Title", "Supporter map")
    expect tab.texts(css("#similar a")) == ["Map of supporters", "Supporter survey"]
  })
}

test "she's shown at most four: the most alike, and then the newest" with test_tabs {
  play(() => {
    cast = charity(events_days: 20)
    for title in ["Supporter map", "Shop map", "Route map", "Venue map", "Office map"] {
      _ = post(cast.fay, title)
    }

    tab = cast.eve.open_tab("/requests/new")
    tab.type("Title", "Map of supporters")
    expect tab.texts(css("#similar a")) == ["Supporter map", "Office map", "Venue map", "Route map"]
  })
}

test "a title like a duplicate's points to the kept request, once, unless that's closed or abandoned"
    with test_tabs {
  play(() => {
    (cast, map, finder) = two_maps(0, 8, 5)
    lookup = post(cast.eve, "Address lookup")
    cast.dev.send(merge_call(lookup, finder))
    close_request(cast.dev, finder)
    cast.dev.send(merge_call(finder, map))
    tab = cast.eve.open_tab("/requests/new")
    for title in ["Postcode finder", "Address lookup", "Postcode map lookup"] {
      tab.type("Title", title)
      expect tab.texts(css("#similar a")) == ["Supporter map"]
      expect tab.attribute(css("#similar a"), "href") == "/requests/{map}"
    }

    if each(true, false) {
      close_request(cast.dev, map)
    } else {
      pledge(cast.fay, map, 10)
      cast.lead.send(abandon_call(map))
    }

    scenarios.wait(15s)
    expect tab.count(css("#similar a")) == 0
  })
}
