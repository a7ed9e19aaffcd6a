import test_tabs { css }
import server/scenarios { wait }
import ./charity { charity, days_left, details, pledge, priced, withdrawing }
import ./departments
import ./logins { appointing, invited, signed_in }
import ./main { play }
import ./people { Position }

with scenarios

test "a head withdraws one of her pledges, and has its days again" with test_tabs {
  play(() => {
    cast = charity()
    map = priced(cast, cast.fay, "Map", 10)
    pledge(cast.fay, map, 4)
    pledge(cast.eve, map, 3)
    pledge(cast.eve, map, 1)
    tab = cast.eve.open_tab("/requests/{map}")
    expect tab.texts(css("#own-pledges strong")) == ["3 days", "1 day"]
    tab.click("Withdraw 3 days from Map")
    expect tab.is_visible("You've withdrawn 3 days from “Map”.")
    expect tab.texts(css(".backers > span")) == ["Fundraising 4", "Events 1"]
    expect tab.is_visible("5 of 10 days pledged") and days_left(cast.eve) == 11
  })
}

test "only its department can withdraw a pledge, and only once" {
  play(() => {
    cast = charity()
    map = priced(cast, cast.fay, "Map", 10)
    pledge(cast.eve, map, 3)
    call = withdrawing(cast.eve, map)
    for client in [copy cast.fay, copy cast.dev, copy cast.lead, invited("Olly").0] {
      expect client.send(call) fails e
        and e.message == "Only the department that made a pledge can withdraw it."
    }

    cast.eve.send(call)
    expect cast.eve.send(call) fails e
      and e.message == "That pledge has already been withdrawn or moved."
    expect days_left(cast.eve) == 12
  })
}

test "a pledge belongs to the department, and not to the head who made it" {
  play(() => {
    cast = charity()
    map = priced(cast, cast.fay, "Map", 10)
    events = cast.lead.send(Server.departments.list())[0].department.id
    (cal, cal_id) = invited("Cal", :head, events)
    pledge(cal, map, 3)
    call = withdrawing(cal, map)
    moving =
      appointing(cal_id, Position { role: :head, department_id: events }, Position { role: :head })
    _ = cast.lead.send(moving)
    expect cal.send(call) fails e and e.kind is :forbidden
    cast.eve.send(call)
  })
}

test "a pledge can't be withdrawn once the request is fully backed" with test_tabs {
  play(() => {
    cast = charity()
    map = priced(cast, cast.fay, "Map", 10)
    pledge(cast.eve, map, 3)
    call = withdrawing(cast.eve, map)
    pledge(cast.fay, map, 7)
    expect cast.eve.send(call) fails e
      and e.message == "It's already fully backed, so its pledges are final."
    expect not cast.eve.open_tab("/requests/{map}").is_visible("Withdraw 3 days from Map")
  })
}

test "withdrawing last quarter's pledge takes a warning, and adds nothing to this quarter"
    with test_tabs {
  play(() => {
    cast = charity()
    map = priced(cast, cast.fay, "Map", 10)
    pledge(cast.eve, map, 3)
    unwarned = withdrawing(cast.eve, map)
    wait(24h * 31)
    eve = signed_in("eve")
    expect eve.send(unwarned) fails e and e.message.contains("quarter has just ended")

    pledge(eve, map, 5)
    tab = eve.open_tab("/requests/{map}")
    tab.click("Withdraw 3 days from Map")
    expect tab.is_visible("Withdraw 3 days from Jan–Mar 2027?")
    tab.click("Give them up")
    expect details(eve, map).card.pledged == 5 and days_left(eve) == 7
  })
}
