import test_tabs { css }
import server/scenarios { kill }
import ./charity { Charity, charity, details, pledge, priced }
import ./main { play }

with scenarios

// The order of backing isn't that of posting, pricing, first pledges, price or title.
fn back_three(cast: Charity) -> (Text, Text, Text) {
  (app, map, rota) = (
    priced(cast, cast.fay, "App", 4),
    priced(cast, cast.fay, "Map", 7),
    priced(cast, cast.eve, "Rota", 2),
  )
  pledge(cast.fay, rota, 1)
  pledge(cast.fay, app, 3)
  pledge(cast.fay, map, 7)
  pledge(cast.eve, app, 1)
  pledge(cast.eve, rota, 1)
  (map, app, rota)
}

test "the queue is in the order of full backing, and shows the work ahead of each" with test_tabs {
  play(() => {
    cast = charity()
    tab = cast.eve.open_tab("/queue")
    expect tab.is_visible("Nothing is being built right now.")
    (_, app, _) = back_three(cast)
    kill()
    scenarios.start([])
    tab.reload()
    expect tab.texts(css("#waiting h3")) == ["Map", "App", "Rota"]
    expect tab.texts(css(".marker")) == ["1", "2", "3"]
    expect tab.texts(css(".price")) == ["7 days", "4 days", "2 days"]
    expect tab.texts(css(".ahead"))
      == ["No work ahead of it", "Up to 7 days of work ahead", "Up to 11 days of work ahead"]
    expect not tab.is_visible("Start building Map")
    tab.visit("/requests/{app}")
    expect tab.is_visible("It's number 2 in the build queue.")
  })
}

test "a developer starts requests from the front, and ships them in any order" with test_tabs {
  play(() => {
    cast = charity()
    _ = back_three(cast)
    tab = cast.dev.open_tab("/queue")
    expect not tab.is_visible("Start building App")
    tab.click("Start building Map")
    tab.click("Start building App")
    expect tab.texts(css("#building h3")) == ["Map", "App"]
    tab.click("Mark shipped: App")
    tab.click("It has shipped")
    expect tab.texts(css("#waiting .marker")) == ["1"]
    expect tab.texts(css(".ahead")) == ["Up to 7 days of work ahead"]

    tab.click("Mark shipped: Map")
    tab.click("It has shipped")
    expect tab.texts(css("#shipped h3")) == ["Map", "App"]
  })
}

test "nobody jumps the queue, and only the web team moves it" {
  play(() => {
    cast = charity()
    (map, app, _) = back_three(cast)
    expect cast.lead.send(Server.queue.start(app)) fails e
      and e.message == "Another request is ahead of it in the queue."
    expect cast.dev.send(Server.queue.start(priced(cast, cast.fay, "Blog", 3))) fails e
      and e.message == "It isn't fully backed yet."
    expect cast.dev.send(Server.queue.ship(map)) fails e
      and e.message == "It hasn't been started yet."
    expect cast.fay.send(Server.queue.start(map)) fails e and e.kind is :forbidden

    cast.dev.send(Server.queue.start(map))
    expect cast.lead.send(Server.queue.start(map)) fails e
      and e.message == "It has already been started."
    expect cast.fay.send(Server.queue.ship(map)) fails e and e.kind is :forbidden
    expect details(cast.fay, app).card.position == 1
  })
}
