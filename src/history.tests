import calls
import test_tabs { css }
import server/scenarios
import ./charity { charity, close_request, pledge, post, priced, reprice, withdrawing }
import ./logins { invited }
import ./main { play }
import ./queue

with scenarios

test "a request's history says who did what, and leaves out other requests and refused calls"
    with test_tabs {
  play(() => {
    cast = charity()
    map = priced(cast, cast.fay, "Map", 10)
    _ = post(cast.eve, "Rota")
    pledge(cast.eve, map, 3)
    cast.eve.send(withdrawing(cast.eve, map))
    expect pledge(cast.eve, map, 11) fails _
    reprice(cast.dev, map, 8)
    pledge(cast.fay, map, 8)
    cast.dev.send(Server.queue.start(map))
    cast.dev.send(Server.queue.ship(map))
    expect cast.eve.open_tab("/requests/{map}").texts(css(".sentence")) == [
      "Fay (Fundraising) posted this",
      "Dev priced this at 10 days",
      "Eve (Events) pledged 3 days to this",
      "Eve (Events) withdrew 3 days from this",
      "Dev priced this at 8 days",
      "Fay (Fundraising) pledged 8 days to this",
      "With that, this was fully backed",
      "Dev started building this",
      "Dev shipped this",
    ]
  })
}

test "anyone who is signed in can comment, and the others see it arrive" with test_tabs {
  play(() => {
    cast = charity()
    map = post(cast.fay, "Map")
    (tab, other) =
      (invited("Olly").0.open_tab("/requests/{map}"), cast.fay.open_tab("/requests/{map}"))
    tab.type("Your comment", "Could it show <b>shops</b> too?")
    tab.click("Add comment")
    expect tab.value("Your comment") == ""
    expect scenarios.becomes_true(15s, () => other.is_visible("Olly commented on this"))
    expect other.texts(css("blockquote")) == ["Could it show <b>shops</b> too?"]
    expect cast.fay.send(Server.history.comment("nothing", "Hello")) fails e
      and e.kind is :not_found
  })
}

test "someone who has reached the daily limit can still withdraw and close, and holds up nobody else"
    with test_tabs {
  set_time_limit(2m)
  play(() => {
    cast = charity()
    (map, rota) = (priced(cast, cast.fay, "Map", 10), post(cast.eve, "Rota"))
    for _ in 0..298 { cast.eve.send(Server.history.comment(rota, "Any news?")) }
    pledge(cast.eve, map, 9)

    tab = cast.eve.open_tab("/requests/{map}")
    tab.type("Your comment", "One more thing")
    tab.click("Add comment")
    expect tab.has_text(css("main"), "You've made 300 changes today")
    expect tab.value("Your comment") == "One more thing"
    tab.close()
    expect pledge(cast.eve, map, 1) fails e and e.message.contains("300 changes today")
    cast.eve.send(withdrawing(cast.eve, map))
    close_request(cast.eve, rota)
    pledge(cast.fay, map, 1)

    scenarios.wait(14h)
    expect post(cast.eve, "App") fails e and e.message.contains("300 changes today")
    scenarios.wait(1h)  // The scene began at 09:00.
    pledge(cast.eve, map, 9)
  })
}
