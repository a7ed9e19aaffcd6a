import test_tabs { css }
import server/scenarios
import ./charity {
  charity, close_request, days_left, details, pledge, post, priced, reprice, withdrawing,
}
import ./main { play }

with scenarios

test "a closed request leaves the board, and its backer takes her own days back" with test_tabs {
  play(() => {
    cast = charity()
    map = priced(cast, cast.fay, "Map", 10)
    pledge(cast.eve, map, 3)
    tab = cast.dev.open_tab("/requests/{map}")
    tab.click("Close request")
    tab.type("Why?", "Our CRM has this now.")
    tab.click("Close it")
    expect tab.is_visible("Closed") and tab.texts(css("blockquote")) == ["Our CRM has this now."]
    tab.click("Board")
    expect tab.is_visible("Nothing is open for pledges.")

    expect days_left(cast.eve) == 9
    expect pledge(cast.fay, map, 7) fails e and e.message == "It has been closed."
    expect reprice(cast.dev, map, 3) fails e and e.message == "It has been closed."
    cast.eve.send(withdrawing(cast.eve, map))
    expect days_left(cast.eve) == 12 and details(cast.eve, map).card.stage is :closed
  })
}

test "a department can close its own request, unless another is backing it" {
  play(() => {
    cast = charity()
    map = priced(cast, cast.fay, "Map", 10)
    pledge(cast.fay, map, 2)
    expect close_request(cast.eve, map) fails e and e.kind is :forbidden
    pledge(cast.eve, map, 3)
    expect close_request(cast.fay, map) fails e
      and e.message.contains("Another department is backing it")
    cast.eve.send(withdrawing(cast.eve, map))
    close_request(cast.fay, map)
  })
}

test "nobody can close a request that's fully backed" {
  play(() => {
    cast = charity()
    map = priced(cast, cast.fay, "Map", 10)
    pledge(cast.fay, map, 10)
    for client in [copy cast.fay, copy cast.lead] {
      expect close_request(client, map) fails e
        and e.message == "It's already fully backed, so it will be built."
    }
  })
}

test "the web team reopens a request as it was" with test_tabs {
  play(() => {
    cast = charity()
    (map, rota) = (priced(cast, cast.fay, "Map", 10), post(cast.fay, "Rota"))
    pledge(cast.eve, map, 3)
    expect cast.dev.send(Server.closing.reopen(map)) fails e and e.message == "It isn't closed."
    close_request(cast.dev, map)
    close_request(cast.fay, rota)
    expect cast.fay.send(Server.closing.reopen(map)) fails e and e.kind is :forbidden

    tab = cast.dev.open_tab("/requests/{map}")
    tab.click("Reopen")
    expect tab.is_visible("Open for pledges") and tab.is_visible("3 of 10 days pledged")
    cast.dev.send(Server.closing.reopen(rota))
    expect details(cast.dev, rota).card.stage is :unpriced
  })
}
