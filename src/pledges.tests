import test_tabs { css }
import server/scenarios { anonymous, becomes_true, wait }
import ./charity { charity, days_left, details, pledge, pledging, post, priced, reprice }
import ./logins { appointing, invited, signed_in }
import ./main { play }
import ./people

with scenarios

test "two departments join forces, and the last day puts the request in the queue" {
  play(() => {
    cast = charity()
    map = priced(cast, cast.fay, "Map", 10)
    expect not cast.fay.send(pledging(cast.fay, map, 4))
    expect not cast.eve.send(pledging(cast.eve, map, 5))
    expect details(cast.dev, map).card.stage is :open
    expect cast.fay.send(pledging(cast.fay, map, 1))

    card = details(cast.dev, map).card
    expect card.stage is :queued
    expect card.shares.map(it => "{it.department.name} {it.days}") == ["Fundraising 5", "Events 5"]
    expect (days_left(cast.fay), days_left(cast.eve)) == (15, 7)
    expect pledge(cast.eve, map, 1) fails e
      and e.message == "It's already fully backed, so you keep your days."
  })
}

test "two pledges from the same view are both taken, though the second completes it unasked" {
  play(() => {
    cast = charity(events_days: 20)
    map = priced(cast, cast.fay, "Map", 10)
    (first, second) = (pledging(cast.fay, map, 6), pledging(cast.eve, map, 4))
    expect not cast.fay.send(first) and cast.eve.send(second)
    expect details(cast.dev, map).card.position == 1
  })
}

test "a pledge has to fit both the allowance and the price" {
  play(() => {
    cast = charity()
    (map, app) = (priced(cast, cast.fay, "Map", 5), priced(cast, cast.fay, "App", 40))
    expect pledge(cast.eve, map, 6) fails e and e.message == "It only needs 5 days more."
    pledge(cast.eve, map, 3)
    expect pledge(cast.eve, app, 10) fails e
      and e.message == "Your department has 9 days left this quarter."
    pledge(cast.eve, app, 9)
    expect days_left(cast.eve) == 0
  })
}

test "only a head can pledge, and only to a request that has a price" {
  play(() => {
    cast = charity()
    map = priced(cast, cast.fay, "Map", 5)
    for client in [copy cast.lead, copy cast.dev, invited("Olly").0] {
      expect pledge(client, map, 1) fails e
        and e.message == "Only the head of a department can do that."
    }

    expect anonymous().send(pledging(cast.fay, map, 1)) fails e and e.kind is :signed_out
    expect pledge(cast.fay, post(cast.fay, "App"), 1) fails e
      and e.message.contains("until it has a price")
  })
}

test "a pledge is refused if the price or the quarter has changed since she saw it" {
  play(() => {
    cast = charity()
    map = priced(cast, cast.fay, "Map", 10)
    call = pledging(cast.eve, map, 5)
    if each(true, false) { reprice(cast.dev, map, 5) } else { wait(24h * 31) }
    expect signed_in("eve").send(call) fails e and e.code == "changed_elsewhere"
  })
}

test "a head who has been moved doesn't spend her new department's days from her old screen" {
  play(() => {
    cast = charity()
    map = priced(cast, cast.fay, "Map", 10)
    call = pledging(cast.eve, map, 10)
    everyone = cast.lead.send(Server.people.list())
    eve = everyone.first_where(it => it.name == "Eve") else panic("she's listed")
    fay = everyone.first_where(it => it.name == "Fay") else panic("she's listed")
    _ = cast.lead.send(appointing(eve.id, eve.position, fay.position))
    expect cast.eve.send(call) fails e and e.code == "changed_elsewhere"
    expect days_left(cast.fay) == 20

    pledge(cast.eve, map, 10)
    expect days_left(cast.fay) == 10
  })
}

test "a new quarter brings a new allowance, and earlier pledges still count" {
  play(() => {
    cast = charity()
    app = priced(cast, cast.fay, "App", 20)
    pledge(cast.eve, app, 9)
    wait(24h * 31)
    eve = signed_in("eve")
    expect days_left(eve) == 12
    expect eve.send(pledging(eve, app, 11)) and days_left(eve) == 1
  })
}

// ## Through the page

test "a head pledges, is told of her mistakes, and is asked before she completes a request"
    with test_tabs {
  play(() => {
    cast = charity()
    map = priced(cast, cast.fay, "Map", 10)
    pledge(cast.fay, map, 3)
    tab = cast.eve.open_tab("/requests/{map}")
    tab.type("Days to pledge", "8")
    tab.click("Pledge")
    expect tab.is_visible("It only needs 7 days more.")
    tab.type("Days to pledge", "2")
    tab.click("Pledge")
    expect tab.texts(css(".figures > *")) == ["5 of 10 days pledged", "5 to go"]
    expect tab.texts(css(".backers > span")) == ["Fundraising 3", "Events 2"]
    expect tab.has_text(css("aside"), "Events has 10 days left.")
    expect tab.texts(css("aside h2")) == ["10 days"]
    expect tab.attribute(css(".day-bar"), "style") == "--days: 10;"
    for i, days in [3, 2, 5] {
      expect tab.attribute(css(".day-bar span:nth-child({i + 1})"), "style") == "flex-grow: {days};"
    }

    tab.click("Complete it with 5 days: Map")
    tab.click("Cancel")
    expect days_left(cast.eve) == 10
    tab.click("Complete it with 5 days: Map")
    tab.click("Pledge 5 days")
    expect tab.is_visible("“Map” is fully backed, and has joined the queue.")
    expect tab.is_visible("In the queue") and not tab.is_visible("Pledge")
  })
}

test "of two heads who both go for the last days, the slower is told that she keeps hers"
    with test_tabs {
  play(() => {
    cast = charity()
    map = priced(cast, cast.fay, "Map", 5)
    (slow, quick) = (cast.eve.open_tab("/requests/{map}"), cast.fay.open_tab("/requests/{map}"))
    slow.click("Complete it with 5 days: Map")
    quick.click("Complete it with 5 days: Map")
    slow.set_network(:late_request(2s))
    slow.click("Pledge 5 days")
    quick.click("Pledge 5 days")
    expect becomes_true(
      10s,
      () => slow.is_visible("It's already fully backed, so you keep your days."),
    )
    expect (days_left(cast.fay), days_left(cast.eve)) == (15, 12)
  })
}

test "an ordinary pledge is still taken if another arrives first, and makes it the last"
    with test_tabs {
  play(() => {
    cast = charity()
    map = priced(cast, cast.fay, "Map", 10)
    tab = cast.eve.open_tab("/requests/{map}")
    tab.type("Days to pledge", "4")
    tab.set_network(:late_request(2s))
    tab.click("Pledge")
    pledge(cast.fay, map, 6)
    expect becomes_true(
      10s,
      () => tab.is_visible("“Map” is fully backed, and has joined the queue."),
    )
  })
}

test "a pledge is made once, whatever the network does" with test_tabs {
  play(() => {
    cast = charity()
    tab = cast.eve.open_tab("/requests/{priced(cast, cast.fay, "Map", 10)}")
    tab.type("Days to pledge", "3")
    tab.set_network(each(:lost_request(1), :lost_reply(1), :repeat(5s)))
    tab.click("Pledge")
    wait(45s)
    expect days_left(cast.eve) == 9 and tab.value("Days to pledge") == ""
  })
}

test "a head is offered only what her days allow" with test_tabs {
  play(() => {
    cast = charity()
    tab = cast.eve.open_tab("/requests/{priced(cast, cast.fay, "Map", 13)}")
    expect tab.is_visible("Pledge") and tab.count(css(".complete")) == 0
    tab.type("Days to pledge", "12")
    tab.click("Pledge")
    expect tab.is_visible("Events has no days left for Jan–Mar 2027.")
      and not tab.is_visible("Pledge")
  })
}
