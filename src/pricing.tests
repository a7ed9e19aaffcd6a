import calls { Edit }
import test_tabs { css }
import server/scenarios
import ./charity { charity, details, pledge, post, priced, reprice }
import ./main { play }
import ./requests { Wording }

with scenarios

test "a developer prices a request, which opens it for pledges" with test_tabs {
  play(() => {
    cast = charity()
    (map, _) = (post(cast.fay, "Map"), post(cast.eve, "Rota"))
    tab = cast.dev.open_tab("/requests/{map}")
    tab.type("Price in days", each("0", "2.5"))
    tab.click("Set price")
    expect details(cast.dev, map).card.price is none

    tab.type("Price in days", "8")
    tab.click("Set price")
    pledge(cast.eve, map, 2)
    tab.click("Change the price")
    expect scenarios.becomes_true(
      15s,
      () => tab.has_text(css("aside"), "less than the 2 days pledged"),
    )
    tab.type("Price in days", "9")
    tab.click("Set price")
    expect details(cast.dev, map).card.price == 9
    tab.click("Board")
    expect tab.texts(css("#open h3")) == ["Map"] and tab.texts(css("#unpriced h3")) == ["Rota"]

    tab.type("Search the board", "events")
    expect tab.texts(css("h3")) == ["Rota"]
  })
}

test "a price can come down to what's pledged, which queues the request, but no further" {
  play(() => {
    cast = charity()
    map = priced(cast, cast.fay, "Map", 10)
    pledge(cast.eve, map, 6)
    expect reprice(cast.dev, map, 5) fails e
      and e.message == "It can't cost less than the 6 days already pledged."
    reprice(cast.dev, map, 6)
    expect details(cast.dev, map).card.stage is :queued
    expect reprice(cast.dev, map, 9) fails e and e.message.contains("its price is final")
  })
}

test "a head can't price a request, even her own" with test_tabs {
  play(() => {
    cast = charity()
    map = post(cast.fay, "Map")
    expect not cast.fay.open_tab("/requests/{map}").is_visible("Set price")
    expect reprice(cast.fay, map, 1) fails e and e.message == "Only the web team can do that."
  })
}

test "a price isn't set on a wording that the developer hasn't seen" {
  play(() => {
    cast = charity()
    map = post(cast.fay, "Map")
    shown = details(cast.dev, map).brief
    bigger = Wording { ..shown.wording, need: "And an app." }
    _ = cast.fay.send(Server.requests.reword(map, Edit.of(shown.wording, bigger)))
    expect cast.dev.send(Server.pricing.set_price(Seen.of(shown), 2)) fails e
      and e.code == "changed_elsewhere"
  })
}

test "a request can't be reworded once it has a price" {
  play(() => {
    cast = charity()
    map = priced(cast, cast.fay, "Map", 2)
    shown = details(cast.fay, map).brief.wording
    rewording =
      Server.requests.reword(map, Edit.of(shown, Wording { ..shown, need: "And an app." }))
    expect cast.fay.send(rewording) fails e and e.message.contains("It has been priced")
  })
}
