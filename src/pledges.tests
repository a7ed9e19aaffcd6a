import test_tabs { css }
import server/scenarios { anonymous, becomes_true, wait }
import ./charity {
  allotting_to_events, charity, close_request, days_left, details, pledge, pledging, post, priced,
  reprice, withdrawing,
}
import ./logins { appointing, invited, signed_in }
import ./main { play }
import ./people

with scenarios

test "two departments join forces, and the last day puts the request in the queue" {
  play(() => {
    cast = charity()
    map = priced(cast, cast.fay, "Map", 10)
    expect not cast.fay.send(pledging(cast.fay, map, 4))
    expect not cast.eve.send(pledging(cast.eve, map, 5))
    expect details(cast.dev, map).card.stage is :open
    expect cast.fay.send(pledging(cast.fay, map, 1))

    card = details(cast.dev, map).card
    expect card.stage is :queued
    expect card.shares.map(it => "{it.department.name} {it.days}") == ["Fundraising 5", "Events 5"]
    expect (days_left(cast.fay), days_left(cast.eve)) == (15, 7)
    expect pledge(cast.eve, map, 1) fails e
      and e.message == "It's already fully backed, so you keep your days."
  })
}

test "two pledges from the same view are both taken, though the second completes it unasked" {
  play(() => {
    cast = charity(events_days: 20)
    map = priced(cast, cast.fay, "Map", 10)
    (first, second) = (pledging(cast.fay, map, 6), pledging(cast.eve, map, 4))
    expect not cast.fay.send(first) and cast.eve.send(second)
    expect details(cast.dev, map).card.position == 1
  })
}

test "a pledge has to fit both the allowance and the price" {
  play(() => {
    cast = charity()
    (map, app) = (priced(cast, cast.fay, "Map", 5), priced(cast, cast.fay, "App", 40))
    expect pledge(cast.eve, map, 6) fails e and e.message == "It only needs 5 days more."
    pledge(cast.eve, map, 3)
    expect pledge(cast.eve, app, 10) fails e
      and e.message == "Your department has 9 days left this quarter."
    pledge(cast.eve, app, 9)
    expect days_left(cast.eve) == 0
  })
}

test "only a head can pledge, and only to a request that has a price" {
  play(() => {
    cast = charity()
    map = priced(cast, cast.fay, "Map", 5)
    for client in [copy cast.lead, copy cast.dev, invited("Olly").0] {
      expect pledge(client, map, 1) fails e
        and e.message == "Only the head of a department can do that."
    }

    expect anonymous().send(pledging(cast.fay, map, 1)) fails e and e.kind is :signed_out
    expect pledge(cast.fay, post(cast.fay, "App"), 1) fails e
      and e.message.contains("until it has a price")
  })
}

test "a pledge is refused if the price or the quarter has changed since she saw it" {
  play(() => {
    cast = charity()
    map = priced(cast, cast.fay, "Map", 10)
    call = pledging(cast.eve, map, 5)
    if each(true, false) { reprice(cast.dev, map, 5) } else { wait(24h * 31) }
    expect signed_in("eve").send(call) fails e and e.code == "changed_elsewhere"
  })
}

test "a head who has been moved doesn't spend her new department's days from her old screen" {
  play(() => {
    cast = charity()
    map = priced(cast, cast.fay, "Map", 10)
    call = pledging(cast.eve, map, 10)
    everyone = cast.lead.send(Server.people.list())
    eve = everyone.first_where(it => it.name == "Eve") else panic("she's listed")
    fay = everyone.first_where(it => it.name == "Fay") else panic("she's listed")
    _ = cast.lead.send(appointing(eve.id, eve.position, fay.position))
    expect cast.eve.send(call) fails e and e.code == "changed_elsewhere"
    expect days_left(cast.fay) == 20

    pledge(cast.eve, map, 10)
    expect days_left(cast.fay) == 10
  })
}

test "a price can come down to what's pledged, which queues the request, but no further" {
  play(() => {
    cast = charity()
    map = priced(cast, cast.fay, "Map", 10)
    pledge(cast.eve, map, 6)
    expect reprice(cast.dev, map, 5) fails e
      and e.message == "It can't cost less than the 6 days already pledged."
    reprice(cast.dev, map, 6)
    expect details(cast.dev, map).card.stage is :queued
    expect reprice(cast.dev, map, 9) fails e and e.message.contains("its price is final")
  })
}

test "an allowance can come down to what's pledged, but no further" {
  play(() => {
    cast = charity()
    pledge(cast.eve, priced(cast, cast.fay, "Map", 10), 6)
    expect cast.lead.send(allotting_to_events(cast.lead, 5)) fails e
      and e.message == "They've already pledged 6 days this quarter."
    _ = cast.lead.send(allotting_to_events(cast.lead, 6))
    expect days_left(cast.eve) == 0
  })
}

test "a new quarter brings a new allowance, and earlier pledges still count" {
  play(() => {
    cast = charity()
    app = priced(cast, cast.fay, "App", 20)
    pledge(cast.eve, app, 9)
    wait(24h * 31)
    eve = signed_in("eve")
    expect days_left(eve) == 12
    expect eve.send(pledging(eve, app, 11)) and days_left(eve) == 1
  })
}

// ## Through the page

test "a head pledges, is told of her mistakes, and is asked before she completes a request"
    with test_tabs {
  play(() => {
    cast = charity()
    map = priced(cast, cast.fay, "Map", 10)
    pledge(cast.fay, map, 3)
    tab = cast.eve.open_tab("/requests/{map}")
    tab.type("Days to pledge", "8")
    tab.click("Pledge")
    expect tab.is_visible("It only needs 7 days more.")
    tab.type("Days to pledge", "2")
    tab.click("Pledge")
    expect tab.texts(css(".figures > *")) == ["5 of 10 days pledged", "5 to go"]
    expect tab.texts(css(".backers > span")) == ["Fundraising 3", "Events 2"]
    expect tab.has_text(css("aside"), "Events has 10 days left.")
    expect tab.texts(css("aside h2")) == ["10 days"]
    expect tab.attribute(css(".day-bar"), "style") == "--days: 10;"
    for i, days in [3, 2, 5] {
      expect tab.attribute(css(".day-bar span:nth-child({i + 1})"), "style") == "flex-grow: {days};"
    }

    tab.click("Complete it with 5 days: Map")
    tab.click("Cancel")
    expect days_left(cast.eve) == 10
    tab.click("Complete it with 5 days: Map")
    tab.click("Pledge 5 days")
    expect tab.is_visible("“Map” is fully backed, and has joined the queue.")
    expect tab.is_visible("In the queue") and not tab.is_visible("Pledge")
  })
}

test "the board puts the best backed first, and marks those that she could complete"
    with test_tabs {
  play(() => {
    cast = charity()
    _ = priced(cast, cast.fay, "Rota", 13)
    pledge(cast.fay, priced(cast, cast.fay, "App", 20), 8)
    pledge(cast.fay, priced(cast, cast.fay, "Map", 4), 3)
    tab = cast.eve.open_tab("/requests")
    expect tab.has_text(css("hgroup"), "You have 12 days left.")
    expect tab.texts(css("#open h3")) == ["Map", "App", "Rota"]
    expect tab.texts(css(".figures strong")) == ["1 to go", "12 to go", "13 to go"]
    expect tab.texts(css("li:has(.badge) h3")) == ["Map", "App"]
  })
}

test "of two heads who both go for the last days, the slower is told that she keeps hers"
    with test_tabs {
  play(() => {
    cast = charity()
    map = priced(cast, cast.fay, "Map", 5)
    (slow, quick) = (cast.eve.open_tab("/requests/{map}"), cast.fay.open_tab("/requests/{map}"))
    slow.click("Complete it with 5 days: Map")
    quick.click("Complete it with 5 days: Map")
    slow.set_network(:late_request(2s))
    slow.click("Pledge 5 days")
    quick.click("Pledge 5 days")
    expect becomes_true(
      10s,
      () => slow.is_visible("It's already fully backed, so you keep your days."),
    )
    expect (days_left(cast.fay), days_left(cast.eve)) == (15, 12)
  })
}

test "an ordinary pledge is still taken if another arrives first, and makes it the last"
    with test_tabs {
  play(() => {
    cast = charity()
    map = priced(cast, cast.fay, "Map", 10)
    tab = cast.eve.open_tab("/requests/{map}")
    tab.type("Days to pledge", "4")
    tab.set_network(:late_request(2s))
    tab.click("Pledge")
    pledge(cast.fay, map, 6)
    expect becomes_true(
      10s,
      () => tab.is_visible("“Map” is fully backed, and has joined the queue."),
    )
  })
}

test "a pledge is made once, whatever the network does" with test_tabs {
  play(() => {
    cast = charity()
    tab = cast.eve.open_tab("/requests/{priced(cast, cast.fay, "Map", 10)}")
    tab.type("Days to pledge", "3")
    tab.set_network(each(:lost_request(1), :lost_reply(1), :repeat(5s)))
    tab.click("Pledge")
    wait(45s)
    expect days_left(cast.eve) == 9 and tab.value("Days to pledge") == ""
  })
}

test "a head is told if a request changes while she's being asked to confirm" with test_tabs {
  play(() => {
    cast = charity()
    map = priced(cast, cast.fay, "Map", 10)
    pledge(cast.fay, map, 6)
    tab = cast.eve.open_tab("/")
    tab.click("Complete it with 4 days: Map")
    is_repriced = each(true, false)
    if is_repriced { reprice(cast.dev, map, 11) } else { pledge(cast.fay, map, 1) }
    wait(15s)
    tab.click("Pledge 4 days")
    expect tab.has_text(
      css("body"),
      if is_repriced { "has changed" } else { "It only needs 3 days more." },
    )
    expect days_left(cast.eve) == 12
  })
}

test "a head keeps her days if a withdrawal means that they wouldn't complete it" with test_tabs {
  play(() => {
    cast = charity(events_days: 20)
    map = priced(cast, cast.fay, "Map", 10)
    pledge(cast.fay, map, 6)
    tab = cast.eve.open_tab("/requests/{map}")
    tab.click("Complete it with 4 days: Map")
    cast.fay.send(withdrawing(cast.fay, map))
    tab.click("Pledge 4 days")
    expect days_left(cast.eve) == 20 and details(cast.eve, map).card.pledged == 0
    expect tab.has_text(css("body"), "It now needs 10 days")
  })
}

type Way = overview_button | request_button | typing
type Meanwhile = nothing | less | none_left | swapped | more | completed | dearer | cheaper | closed

// What she's told on confirming 4 days toward 16, of which Fundraising had pledged 2 and then 10.
table told(meanwhile: Meanwhile) -> Str {
  :nothing or :swapped => "has joined the queue"
  :less                => "needs 6 days"
  :none_left           => "needs 16 days"
  :more                => "needs 3 days"
  :completed           => "already fully backed"
  :dearer              => "needs 5 days"
  :cheaper             => "needs 2 days"
  :closed              => "It has been closed."
}

test "a pledge that's confirmed as completing a request does so, or costs nothing" with test_tabs {
  set_time_limit(5m)
  play(() => {
    cast = charity()
    map = priced(cast, cast.fay, "Map", 16)
    for days in [2, 10] { pledge(cast.fay, map, days) }
    way = Way.all[each(0..Way.all.size)]
    tab = cast.eve.open_tab(if way is :overview_button { "/" } else { "/requests/{map}" })
    if way is :typing { tab.type("Days to pledge", "4") }
    tab.click(if way is :typing { "Pledge" } else { "Complete it with 4 days: Map" })

    meanwhile = Meanwhile.all[each(0..Meanwhile.all.size)]
    match meanwhile {
      :nothing => {}
      :less => cast.fay.send(withdrawing(cast.fay, map))
      :none_left => {
        for _ in 0..2 { cast.fay.send(withdrawing(cast.fay, map)) }
      }
      :swapped => {
        cast.fay.send(withdrawing(cast.fay, map))
        pledge(cast.fay, map, 2)
      }
      :more => pledge(cast.fay, map, 1)
      :completed => pledge(cast.fay, map, 4)
      :dearer => reprice(cast.dev, map, 17)
      :cheaper => reprice(cast.dev, map, 14)
      :closed => close_request(cast.dev, map)
    }

    wait(each(0s, 15s))  // The screen behind the question may have caught up, and lost its button.
    tab.click("Pledge 4 days")
    completes = meanwhile is :nothing | :swapped
    expect days_left(cast.eve) == if completes { 8 } else { 12 }
    expect (details(cast.eve, map).card.stage is :queued) == (completes or meanwhile is :completed)
    expect tab.has_text(css("body"), told(meanwhile))
  })
}

// What can happen while she's being asked to confirm.
type Setback = canceled | escaped | repriced | outpledged | offline

test "the days that she typed stay if her pledge isn't made" with test_tabs {
  play(() => {
    cast = charity()
    map = priced(cast, cast.fay, "Map", 10)
    tab = cast.eve.open_tab("/requests/{map}")
    tab.type("Days to pledge", "10")
    tab.click("Pledge")
    setback = Setback.all[each(0..Setback.all.size)]
    match setback {
      :canceled => tab.click("Cancel")
      :escaped => tab.press("escape")
      :repriced => reprice(cast.dev, map, 11)
      :outpledged => pledge(cast.fay, map, 1)
      :offline => tab.set_network(:offline)
    }

    if setback is not (:canceled | :escaped) { tab.click("Pledge 10 days") }
    wait(45s)
    expect tab.value("Days to pledge") == "10" and days_left(cast.eve) == 12
  })
}

test "going back while she's being asked pledges nothing, and she can be asked again"
    with test_tabs {
  play(() => {
    cast = charity()
    pledge(cast.fay, priced(cast, cast.fay, "Map", 10), 6)
    tab = cast.eve.open_tab("/")
    tab.click("Map")
    tab.click("Complete it with 4 days: Map")
    expect tab.is_visible("Complete “Map” with 4 days?") and tab.is_focused("Cancel")
    tab.back()
    expect not tab.is_visible("Pledge 4 days") and days_left(cast.eve) == 12
    tab.click("Complete it with 4 days: Map")
    tab.click("Pledge 4 days")
    expect days_left(cast.eve) == 8
  })
}

test "a head is offered only what her days allow" with test_tabs {
  play(() => {
    cast = charity()
    tab = cast.eve.open_tab("/requests/{priced(cast, cast.fay, "Map", 13)}")
    expect tab.is_visible("Pledge") and tab.count(css(".complete")) == 0
    tab.type("Days to pledge", "12")
    tab.click("Pledge")
    expect tab.is_visible("Events has no days left for Jan–Mar 2027.")
      and not tab.is_visible("Pledge")
  })
}
