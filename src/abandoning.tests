import test_tabs { css }
import server/scenarios { wait }
import ./charity {
  abandon_call, allotting_to_events, at_once, Charity, charity, close_request, details, pledge,
  post, priced, reprice, standings, withdrawing,
}
import ./closing
import ./logins { invited, signed_in }
import ./main { play }
import ./queue
import ./schedule

with scenarios

// The map costs 10, of which Events gives 6, in two pledges.
fn backed_map() -> (Charity, Text) {
  cast = charity(events_days: 20)
  map = priced(cast, cast.fay, "Map", 10)
  pledge(cast.eve, map, 1)
  pledge(cast.fay, map, 4)
  pledge(cast.eve, map, 5)
  (cast, map)
}

test "only a lead abandons a request, which lets the next one start, and is final" {
  play(() => {
    (cast, map) = backed_map()
    rota = priced(cast, cast.eve, "Rota", 5)
    pledge(cast.eve, rota, 5)
    call = abandon_call(map)
    for client in [copy cast.dev, copy cast.fay, copy cast.eve] {
      expect client.send(call) fails e and e.message == "Only a lead can do that."
    }

    cast.lead.send(call)
    expect standings() == ["15 of 26", "20 of 24"]
    shown = cast.dev.send(Server.schedule.current())
    expect shown.waiting.size == 1 and shown.days_in_all == 5
    expect shown.waiting[0].card.position == 1 and shown.waiting[0].days_ahead == 0
    cast.dev.send(Server.queue.start(rota))

    refusal = "It has been abandoned."
    for again in [
      copy call,
      Server.closing.reopen(map),
      Server.queue.start(map),
      Server.queue.ship(map),
    ] {
      expect cast.lead.send(again) fails e and e.message == refusal
    }

    expect reprice(cast.lead, map, 12) fails e and e.message == refusal
    expect close_request(cast.lead, map) fails e and e.message == refusal
    expect pledge(cast.fay, map, 1) fails e and e.message == refusal
    expect cast.fay.send(withdrawing(cast.fay, map)) fails e and e.message.contains("are final")
    cast.fay.send(Server.history.comment(map, "A pity."))
    expect standings() == ["15 of 26", "20 of 24"] and details(cast.fay, map).card.pledged == 10
  })
}

test "of two leads who abandon a request at once, just one succeeds" {
  set_time_limit(2m)
  play(() => {
    (cast, map) = backed_map()
    (leads, call) = ([copy cast.lead, invited("Bo", :lead).0], abandon_call(map))
    simulate(only: [], () => {
      replies = at_once(leads.map(lead => lead.new_call(call)))
      expect replies.map(reply => reply.status()).sorted() == [200, 403]
      expect standings() == ["20 of 26", "20 of 24"]
    })
  })
}

test "the days go to the quarter in which it's abandoned, and to no later one" {
  play(() => {
    (cast, map) = backed_map()
    cast.dev.send(Server.queue.start(map))
    stale = abandon_call(map)
    wait(24h * 31)
    lead = signed_in("admin")
    expect lead.send(stale) fails e and e.code == "changed_elsewhere"
    lead.send(abandon_call(map))
    expect standings() == ["26 of 26", "24 of 24"]
    expect lead.send(Server.schedule.current()).days_in_all == 0
    scenarios.kill()
    wait(24h * 91)
    scenarios.start([])
    expect standings() == ["20 of 20", "20 of 20"]
  })
}

test "a request that's unpriced, open, closed or shipped can't be abandoned" {
  play(() => {
    (cast, map) = backed_map()
    cast.dev.send(Server.queue.start(map))
    cast.dev.send(Server.queue.ship(map))
    (app, blog) = (priced(cast, cast.fay, "App", 5), priced(cast, cast.fay, "Blog", 5))
    pledge(cast.eve, app, 1)
    pledge(cast.eve, blog, 1)
    close_request(cast.dev, blog)
    for id in [post(cast.fay, "Rota"), app, blog, map] {
      before = details(cast.lead, id).card
      expect cast.lead.send(abandon_call(id)) fails e and e.kind is :forbidden
      expect details(cast.lead, id).card == before and standings() == ["12 of 20", "16 of 20"]
    }
  })
}

test "an allowance stops at 999, and a lead who was shown more is refused" {
  play(() => {
    (cast, map) = backed_map()
    stale = abandon_call(map)
    _ = cast.lead.send(allotting_to_events(cast.lead, each(997, 999)))
    expect cast.lead.send(stale) fails e and e.code == "changed_elsewhere"
    cast.lead.send(abandon_call(map))
    expect standings() == ["993 of 999", "20 of 24"]
  })
}

test "the lead sees what each backer will get, and its page then says where that came from"
    with test_tabs {
  play(() => {
    (cast, map) = backed_map()
    _ = cast.lead.send(allotting_to_events(cast.lead, 997))
    expect not cast.dev.open_tab("/requests/{map}").is_visible("Abandon request")
    tab = cast.lead.open_tab("/requests/{map}")
    tab.click("Abandon request")
    expect tab.texts(css("#paybacks li")) == [
      "Events will get 2 days back, of the 6 that it pledged, since an allowance stops at 999",
      "Fundraising will get 4 days back",
    ]
    tab.type("Why?", " ")
    tab.click("Abandon it")
    expect standings() == ["991 of 997", "16 of 20"]
    tab.type("Why?", "The data isn't ours.")
    tab.click("Abandon it")
    expect tab.is_visible("Abandoned") and tab.is_visible("Web team lead abandoned this")
    expect tab.texts(css("blockquote")) == ["The data isn't ours."]

    tab.click("Departments")
    tab.click("Events")
    expect tab.texts(css(".left")) == ["993 days left of 999"]
    expect tab.texts(css("#credits a")) == ["Map"]
    expect tab.texts(css("#credits small")) == ["2 days added to the allowance for Jan–Mar 2027"]
  })
}

test "a department's page lists the days that came back, from the latest quarter on"
    with test_tabs {
  play(() => {
    cast = charity(events_days: 20)
    (map, rota) = (priced(cast, cast.eve, "Map", 4), priced(cast, cast.eve, "Rota", 3))
    pledge(cast.eve, map, 4)
    pledge(cast.eve, rota, 3)
    cast.lead.send(abandon_call(rota))
    wait(24h * 31)
    signed_in("admin").send(abandon_call(map))

    tab = signed_in("eve").open_tab("/departments")
    tab.click("Events")
    expect tab.texts(css(".left")) == ["24 days left of 24"]
    expect tab.texts(css("#credits a")) == ["Map", "Rota"]
    expect tab.texts(css("#credits small")) == [
      "4 days added to the allowance for Apr–Jun 2027",
      "3 days added to the allowance for Jan–Mar 2027",
    ]
  })
}
