import test_tabs { css }
import server/scenarios { kill, wait }
import ./catalog
import ./charity {
  abandon_call, at_once, Charity, charity, close_request, details, merge_call, pledge, post, priced,
  reprice, standings, withdrawing,
}
import ./logins { invited, signed_in }
import ./main { play }
import ./schedule

with scenarios

// The order of backing isn't that of posting, pricing, first pledges, price or title.
fn back_three(cast: Charity) -> (Text, Text, Text) {
  (app, map, rota) = (
    priced(cast, cast.fay, "App", 4),
    priced(cast, cast.fay, "Map", 7),
    priced(cast, cast.eve, "Rota", 2),
  )
  pledge(cast.fay, rota, 1)
  pledge(cast.fay, app, 3)
  pledge(cast.fay, map, 7)
  pledge(cast.eve, app, 1)
  pledge(cast.eve, rota, 1)
  (map, app, rota)
}

test "the queue is in the order of full backing, and shows the work ahead of each" with test_tabs {
  play(() => {
    cast = charity()
    tab = cast.eve.open_tab("/queue")
    expect tab.is_visible("Nothing is being built right now.")
    (_, app, _) = back_three(cast)
    kill()
    scenarios.start([])
    tab.reload()
    expect tab.texts(css("#waiting h3")) == ["Map", "App", "Rota"]
    expect tab.texts(css(".marker")) == ["1", "2", "3"]
    expect tab.texts(css(".price")) == ["7 days", "4 days", "2 days"]
    expect tab.texts(css(".ahead"))
      == ["No work ahead of it", "Up to 7 days of work ahead", "Up to 11 days of work ahead"]
    expect not tab.is_visible("Start building Map")
    tab.visit("/requests/{app}")
    expect tab.is_visible("It's number 2 in the build queue.")
  })
}

test "a developer starts requests from the front, and ships them in any order" with test_tabs {
  play(() => {
    cast = charity()
    _ = back_three(cast)
    tab = cast.dev.open_tab("/queue")
    expect not tab.is_visible("Start building App")
    tab.click("Start building Map")
    tab.click("Start building App")
    expect tab.texts(css("#building h3")) == ["Map", "App"]
    tab.click("Mark shipped: App")
    tab.click("It has shipped")
    expect tab.texts(css("#waiting .marker")) == ["1"]
    expect tab.texts(css(".ahead")) == ["Up to 7 days of work ahead"]

    tab.click("Mark shipped: Map")
    tab.click("It has shipped")
    expect tab.texts(css("#shipped h3")) == ["Map", "App"]
  })
}

test "the queue lists the last five to ship, and the rest are among all the requests"
    with test_tabs {
  play(() => {
    cast = charity(events_days: 20)
    ids = ["A", "B", "C", "D", "E", "F"].map(title => priced(cast, cast.fay, title, 1))
    for id in ids { pledge(cast.fay, id, 1) }
    for id in ids { cast.dev.send(Server.queue.start(id)) }
    for id in ids[5..] + ids[..5] {
      cast.dev.send(Server.queue.ship(id))
      wait(1m)
    }

    tab = cast.eve.open_tab("/queue")
    expect tab.texts(css("#shipped h3")) == ["E", "D", "C", "B", "A"]
    tab.visit("/requests/all")
    expect tab.texts(css("td a")) == ["F", "E", "D", "C", "B", "A"]
    expect tab.texts(css("td .badge")) == ids.map(_ => Text("Shipped"))
  })
}

test "nobody jumps the queue, and only the web team moves it" {
  play(() => {
    cast = charity()
    (map, app, _) = back_three(cast)
    expect cast.lead.send(Server.queue.start(app)) fails e
      and e.message == "Another request is ahead of it in the queue."
    expect cast.dev.send(Server.queue.start(priced(cast, cast.fay, "Blog", 3))) fails e
      and e.message == "It isn't fully backed yet."
    expect cast.dev.send(Server.queue.ship(map)) fails e
      and e.message == "It hasn't been started yet."
    expect cast.fay.send(Server.queue.start(map)) fails e and e.kind is :forbidden

    cast.dev.send(Server.queue.start(map))
    expect cast.lead.send(Server.queue.start(map)) fails e
      and e.message == "It has already been started."
    expect cast.fay.send(Server.queue.ship(map)) fails e and e.kind is :forbidden
    expect details(cast.fay, app).card.position == 1
  })
}

// ## Putting a request back

// Events has backed A, for 5 days, and then Fundraising has backed B and C, for 8 and 3. Each
// department is allowed 20. A is being built.
fn start_first_of_three() -> (Charity, Text, Text) {
  cast = charity(events_days: 20)
  (c, b, a) =
    (priced(cast, cast.fay, "C", 3), priced(cast, cast.fay, "B", 8), priced(cast, cast.eve, "A", 5))
  pledge(cast.eve, a, 5)
  pledge(cast.fay, b, 8)
  pledge(cast.fay, c, 3)
  cast.dev.send(Server.queue.start(a))
  (cast, a, b)
}

// What's being built, and then each waiting request with its number and the days of work ahead.
fn queue_in_brief() -> List<Text> {
  shown = signed_in("admin").send(Server.schedule.current())
  shown.building.map(it => "building {it.title}")
    + shown.waiting.map(it => "{it.card.position else 0}. {it.card.title} after {it.days_ahead}")
}

fn times_put_back(cast: Charity, id: Str) -> Int {
  cast.eve.send(Server.history.of_request(id)).count(line => line.what is :put_back)
}

test "a request that's been put back waits like any other, and its history keeps each start"
    with test_tabs {
  play(() => {
    (cast, a, b) = start_first_of_three()
    cast.lead.send(Server.queue.put_back(a))
    expect cast.dev.send(Server.queue.start(b)) fails e
      and e.message == "Another request is ahead of it in the queue."
    expect cast.dev.send(Server.queue.ship(a)) fails e
      and e.message == "It hasn't been started yet."
    expect reprice(cast.dev, a, 6) fails e and e.message.contains("its price is final")
    expect cast.eve.send(withdrawing(cast.eve, a)) fails e
      and e.message.contains("its pledges are final")

    cast.dev.send(Server.queue.start(a))
    cast.dev.send(Server.queue.ship(a))
    expect cast.eve.open_tab("/requests/{a}").texts(css(".sentence"))[3..] == [
      "With that, this was fully backed",
      "Dev started building this",
      "Web team lead put this back in the queue",
      "Dev started building this",
      "Dev shipped this",
    ]
  })
}

test "putting one request back leaves another being built" {
  play(() => {
    (cast, _, b) = start_first_of_three()
    cast.dev.send(Server.queue.start(b))
    cast.dev.send(Server.queue.put_back(b))
    expect queue_in_brief() == ["building A", "1. B after 5", "2. C after 13"]
  })
}

test "two that are put back wait in the order they were fully backed, whichever went back first" {
  play(() => {
    (cast, a, b) = start_first_of_three()
    cast.dev.send(Server.queue.start(b))
    for id in each([copy a, copy b], [copy b, copy a]) { cast.dev.send(Server.queue.put_back(id)) }
    expect queue_in_brief() == ["1. A after 0", "2. B after 5", "3. C after 13"]
    expect cast.dev.send(Server.queue.start(b)) fails e and e.message.contains("ahead of it")
  })
}

test "a request keeps the time that it was fully backed, however often it's put back" {
  play(() => {
    cast = charity()
    map = priced(cast, cast.fay, "Map", 7)
    pledge(cast.fay, map, 5)
    wait(1h)
    if each(true, false) { pledge(cast.eve, map, 2) } else { reprice(cast.dev, map, 5) }
    waiting = details(cast.dev, map).card
    for _ in 0..2 {
      wait(1h)
      cast.dev.send(Server.queue.start(map))
      wait(1h)
      cast.dev.send(Server.queue.put_back(map))
      expect details(cast.dev, map).card == waiting
    }
  })
}

test "a request that's been put back can be abandoned, and then can't be put back" {
  play(() => {
    (cast, a, _) = start_first_of_three()
    cast.dev.send(Server.queue.put_back(a))
    cast.lead.send(abandon_call(a))
    expect cast.lead.send(Server.queue.put_back(a)) fails e
      and e.message == "It has been abandoned."
    expect queue_in_brief() == ["1. B after 0", "2. C after 8"]
    expect standings() == ["20 of 25", "9 of 20"]
  })
}

test "a head can't put a request back, and nobody can unless it's being built" {
  play(() => {
    (cast, a, b) = start_first_of_three()
    cast.dev.send(Server.queue.start(b))
    cast.dev.send(Server.queue.ship(b))
    (unpriced, closed, merged) = (post(cast.eve, "D"), post(cast.eve, "E"), post(cast.eve, "F"))
    (open, waiting) = (priced(cast, cast.eve, "G", 4), priced(cast, cast.eve, "H", 1))
    close_request(cast.dev, closed)
    cast.dev.send(merge_call(merged, open))
    pledge(cast.eve, waiting, 1)
    everything = (cast.dev.send(Server.catalog.all()), cast.dev.send(Server.history.recent()))

    for head in [copy cast.eve, copy cast.fay, invited("Olly").0] {
      expect head.send(Server.queue.put_back(a)) fails e
        and e.message == "Only the web team can do that."
    }

    refusals: [(Text, Str)] = [
      (unpriced, "It hasn't been started yet."),
      (open, "It hasn't been started yet."),
      (closed, "It has been closed."),
      (merged, "It has been merged into another request."),
      (waiting, "It's already waiting in the queue."),
      (b, "It has already shipped."),
      ("nothing", "There's no such request."),
    ]
    for (id, reason) in refusals {
      expect cast.dev.send(Server.queue.put_back(id)) fails e and e.message == reason
      expect cast.lead.send(Server.queue.put_back(id)) fails e and e.message == reason
    }

    expect (cast.dev.send(Server.catalog.all()), cast.dev.send(Server.history.recent()))
      == everything
    expect queue_in_brief() == ["building A", "1. C after 5", "2. H after 8"]
    expect standings() == ["14 of 20", "9 of 20"]
  })
}

test "of two developers who put a request back at once, just one succeeds" {
  set_time_limit(2m)
  play(() => {
    (cast, a, _) = start_first_of_three()
    developers = [copy cast.dev, invited("Bo", :developer).0]
    simulate(only: [], () => {
      replies = at_once(developers.map(developer => developer.new_call(Server.queue.put_back(a))))
      expect replies.map(reply => reply.status()).sorted() == [200, 403]
      expect times_put_back(cast, a) == 1 and details(cast.eve, a).card.position == 1
    })
  })
}

test "a request that's shipped and put back at once is just one or the other" {
  set_time_limit(2m)
  play(() => {
    (cast, a, _) = start_first_of_three()
    simulate(only: [], () => {
      replies = at_once([
        cast.dev.new_call(Server.queue.put_back(a)),
        cast.lead.new_call(Server.queue.ship(a)),
      ])
      expect replies.map(reply => reply.status()).sorted() == [200, 403]
      outcome = (details(cast.eve, a).card.stage, times_put_back(cast, a))
      expect outcome == if replies[0].status() == 200 { (:queued, 1) } else { (:shipped, 0) }
    })
  })
}

test "putting back counts as one change toward the daily limit" {
  set_time_limit(2m)
  play(() => {
    (cast, a, _) = start_first_of_three()

    // With the three prices, that makes 299.
    for _ in 0..296 { cast.dev.send(Server.history.comment(a, "Nearly there.")) }
    cast.dev.send(Server.queue.put_back(a))
    cast.dev.send(Server.queue.start(a))
    expect cast.dev.send(Server.queue.put_back(a)) fails e
      and e.message.contains("300 changes today")
    expect queue_in_brief() == ["building A", "1. B after 5", "2. C after 13"]
    expect times_put_back(cast, a) == 1
  })
}

test "a request that's put back is number 1, and was still fully backed two days ago"
    with test_tabs {
  play(() => {
    (cast, _, _) = start_first_of_three()
    wait(48h)
    tab = cast.dev.open_tab("/queue")
    tab.click("Put back A")
    tab.click("Put it back")
    expect tab.is_visible("Nothing is being built right now.")
    expect tab.texts(css("#waiting h3")) == ["A", "B", "C"]
    expect tab.texts(css(".marker")) == ["1", "2", "3"]
    expect tab.texts(css(".ahead"))
      == ["No work ahead of it", "Up to 5 days of work ahead", "Up to 13 days of work ahead"]
    expect tab.texts(css(".byline span"))[0] == "Fully backed 2 days ago"
    expect tab.texts(css(".buttons button")) == ["Start building"]
    expect tab.is_visible("Start building A") and standings() == ["15 of 20", "9 of 20"]

    home = cast.eve.open_tab("/")
    expect home.texts(css("#followed a")) == ["A"]
    expect home.texts(css("#followed small")) == ["Number 1 in the queue"]
    expect home.texts(css("#recent .sentence"))[..2]
      == ["Dev put “A” back in the queue", "Dev started building “A”"]
  })
}

test "the web team is offered Put back wherever it can ship, and is asked first" with test_tabs {
  set_time_limit(2m)
  play(() => {
    (cast, a, _) = start_first_of_three()
    address = each("/", "/queue", "/requests/{a}")
    expect not cast.eve.open_tab(address).is_visible("Put back A")

    tab = each(copy cast.dev, copy cast.lead).open_tab(address)
    expect tab.is_visible("Mark shipped: A") and tab.count(css("button", text: "Put back")) == 1
    tab.click("Put back A")
    expect tab.is_visible("Put “A” back in the queue?")
    tab.click("Cancel")
    expect queue_in_brief() == ["building A", "1. B after 5", "2. C after 13"]
    expect times_put_back(cast, a) == 0

    tab.click("Put back A")
    tab.click("Put it back")
    expect queue_in_brief() == ["1. A after 0", "2. B after 5", "3. C after 13"]
    expect tab.is_visible("Start building A")
    expect not tab.is_visible("Put back A") and not tab.is_visible("Mark shipped: A")
  })
}

test "a developer who confirms putting back a request that has just shipped is told so"
    with test_tabs {
  set_time_limit(2m)
  play(() => {
    (cast, a, _) = start_first_of_three()
    tab = cast.dev.open_tab(each("/", "/queue", "/requests/{a}"))
    tab.click("Put back A")
    invited("Bo", :developer).0.send(Server.queue.ship(a))
    wait(each(0s, 15s))  // The screen behind the question may have caught up, and lost its button.
    tab.click("Put it back")
    expect tab.has_text(css("body"), "It has already shipped.")
    expect details(cast.eve, a).card.stage is :shipped
    expect queue_in_brief() == ["1. B after 0", "2. C after 8"]
  })
}

test "only a request's stage at the moment of confirming counts" with test_tabs {
  play(() => {
    (cast, a, _) = start_first_of_three()
    tab = cast.dev.open_tab("/queue")
    tab.click("Put back A")
    cast.lead.send(Server.queue.put_back(a))
    wait(15s)
    cast.lead.send(Server.queue.start(a))
    wait(each(0s, 15s))
    tab.click("Put it back")
    expect details(cast.eve, a).card.position == 1 and times_put_back(cast, a) == 2
  })
}
