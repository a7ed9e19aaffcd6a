import test_tabs { css }
import server/scenarios { wait }
import ./charity {
  abandon_call, at_once, close_request, days_left, details, expect_refusal, merge_call, moving,
  pledge, pledging, priced, reprice, two_maps, withdrawing,
}
import ./closing
import ./logins { invited, signed_in }
import ./main { play }

with scenarios

fn total(id: Str) -> Int { details(signed_in("admin"), id).card.pledged }

test "last quarter's days move at no cost, and just those that moved come back on abandoning" {
  play(() => {
    (_, map, finder) = two_maps(6, 10, 6)
    wait(24h * 31)
    (lead, eve, fay) = (signed_in("admin"), signed_in("eve"), signed_in("fay"))
    lead.send(merge_call(finder, map))
    eve.send(moving(eve, finder))
    expect details(eve, map).card.stage is :queued and total(finder) == 2
    expect (days_left(eve), days_left(fay)) == (20, 20)
    lead.send(abandon_call(map))
    expect (days_left(eve), days_left(fay)) == (24, 26)
  })
}

test "a head with no days left completes a request by a move, and withdraws the rest" {
  play(() => {
    (cast, map, finder) = two_maps(6, 10, 6)
    cast.dev.send(merge_call(finder, map))
    rota = priced(cast, cast.eve, "Rota", 14)
    pledge(cast.eve, rota, 14)
    call = moving(cast.eve, finder)
    cast.eve.send(call)
    expect days_left(cast.eve) == 0
    expect details(cast.eve, rota).card.position == 1 and details(cast.eve, map).card.position == 2

    expect_refusal("are final", () => cast.eve.send(withdrawing(cast.eve, map)))
    expect_refusal("already fully backed", () => cast.eve.send(call))
    expect details(cast.eve, finder).own_pledges[0].move is none
    cast.eve.send(withdrawing(cast.eve, finder))
    expect days_left(cast.eve) == 2
  })
}

test "a move that would no longer complete a request is refused, and none is made twice" {
  play(() => {
    (cast, map, finder) = two_maps(6, 10, 6)
    cast.dev.send(merge_call(finder, map))
    stale = moving(cast.eve, finder)
    cast.fay.send(withdrawing(cast.fay, map))
    expect_refusal("Now 6 days would move", () => cast.eve.send(stale))
    call = moving(cast.eve, finder)
    cast.eve.send(call)
    expect details(cast.eve, map).card.stage is :open and (total(map), total(finder)) == (6, 0)
    expect_refusal("already been withdrawn or moved", () => cast.eve.send(call))
  })
}

test "a quarter's end doesn't stop a move that was confirmed before it" {
  play(() => {
    (cast, map, finder) = two_maps(3, 8, 5)
    cast.dev.send(merge_call(finder, map))
    call = moving(cast.eve, finder)
    wait(24h * 31)
    eve = signed_in("eve")
    eve.send(call)
    expect details(eve, map).own_pledges[0].stake.has_lapsed
    eve.send(withdrawing(eve, map))
    expect days_left(eve) == 20
  })
}

test "days move straight to the end of a chain" {
  play(() => {
    (cast, map, finder) = two_maps(3, 8, 5)
    atlas = priced(cast, cast.fay, "Atlas", 12)
    cast.dev.send(merge_call(finder, map))
    cast.dev.send(merge_call(map, atlas))
    cast.eve.send(moving(cast.eve, finder))
    expect (total(finder), total(map), total(atlas)) == (0, 3, 5)
    cast.fay.send(moving(cast.fay, map))
    expect (total(finder), total(map), total(atlas)) == (0, 0, 8)
  })
}

test "any head of its department moves a pledge, and nobody else" {
  play(() => {
    (cast, map, finder) = two_maps(3, 8, 5)
    cast.dev.send(merge_call(finder, map))
    call = moving(cast.eve, finder)
    for client in [copy cast.lead, copy cast.dev, copy cast.fay, invited("Olly").0] {
      expect_refusal("Only the department", () => client.send(call))
    }

    invited("Cal", :head, details(cast.eve, finder).card.department.id).0.send(call)
    expect details(cast.eve, map).own_pledges.map(it => it.author) == ["Cal"]
  })
}

test "a pledge doesn't move from a request that's only closed, or to one that's closed" {
  play(() => {
    (cast, map, finder) = two_maps(0, 8, 5)
    close_request(cast.dev, finder)
    call = Server.moves.move(Seen.of(Move {
      pledge_id: details(cast.eve, finder).own_pledges[0].stake.id,
      kept: Link { id: map, title: "Supporter map" },
      price: 10,
      days: 5,
      completes: false,
    }))

    expect_refusal("Only a merged request's", () => cast.eve.send(call))
    cast.dev.send(merge_call(finder, map))
    close_request(cast.dev, map)
    expect_refusal("has been closed", () => cast.eve.send(call))
    cast.dev.send(Server.closing.reopen(map))
    cast.eve.send(call)
    expect total(map) == 5
  })
}

test "a move counts as one change toward the daily limit" {
  set_time_limit(2m)
  play(() => {
    (cast, map, finder) = two_maps(0, 8, 1)
    for _ in 0..2 { pledge(cast.eve, finder, 1) }
    cast.dev.send(merge_call(finder, map))
    for _ in 0..294 { cast.eve.send(Server.history.comment(finder, "Any news?")) }
    for _ in 0..2 { cast.eve.send(moving(cast.eve, finder)) }
    expect_refusal("300 changes today", () => cast.eve.send(moving(cast.eve, finder)))
  })
}

test "of two moves at once that don't both fit, one is accepted, and the other can then complete it" {
  set_time_limit(2m)
  play(() => {
    (cast, map, finder) = two_maps(0, 20, 6)
    pledge(cast.fay, finder, 7)
    cast.dev.send(merge_call(finder, map))
    heads = each([copy cast.eve, copy cast.fay], [copy cast.fay, copy cast.eve])
    moves = heads.map(head => head.new_call(moving(head, finder)))
    simulate(only: [], () => {
      statuses = at_once(moves).map(reply => reply.status())
      expect statuses.sorted() == [200, 400]
      refused = heads[if statuses[0] == 200 { 1 } else { 0 }]
      refused.send(moving(refused, finder))
      expect details(cast.dev, map).card.stage is :queued and (total(map), total(finder)) == (10, 3)
      expect (days_left(cast.eve), days_left(cast.fay)) == (14, 13)
    })
  })
}

test "of a move and a pledge at once that don't both fit, just one is accepted" {
  set_time_limit(2m)
  play(() => {
    (cast, map, finder) = two_maps(0, 8, 6)
    cast.dev.send(merge_call(finder, map))
    (call, giving) = (moving(cast.eve, finder), pledging(cast.fay, map, 7))
    simulate(only: [], () => {
      replies = at_once([cast.eve.new_call(call), cast.fay.new_call(giving)])
      has_moved = replies[0].status() == 200
      expect has_moved != (replies[1].status() == 200) and days_left(cast.eve) == 14
      expect (total(map), total(finder)) == if has_moved { (6, 0) } else { (7, 6) }
    })
  })
}

test "a pledge that's moved and withdrawn at once goes just one way" {
  set_time_limit(2m)
  play(() => {
    (cast, map, finder) = two_maps(0, 8, 6)
    cast.dev.send(merge_call(finder, map))
    both = [moving(cast.eve, finder), withdrawing(cast.eve, finder)]
    simulate(only: [], () => {
      statuses = at_once(both.map(call => cast.eve.new_call(call))).map(reply => reply.status())
      expect statuses.sorted() == [200, 404] and total(finder) == 0
      expect (total(map), days_left(cast.eve)) == if statuses[0] == 200 { (6, 14) } else { (0, 20) }
    })
  })
}

test "a move is saved whole and once, even if the server crashes or its disk fails" {
  set_time_limit(2m)
  play(() => {
    (cast, map, finder) = two_maps(6, 10, 6)
    cast.dev.send(merge_call(finder, map))
    (call, same_call) = (moving(cast.eve, finder), cast.eve.with_header("idempotency-key", "move"))
    _ = simulate(() => same_call.post_call(call))
    same_call.send(call)
    expect (total(map), total(finder), days_left(cast.eve)) == (10, 2, 14)
  })
}

// ## The page

test "a head is prompted to move her pledge, which only then counts as backing" with test_tabs {
  play(() => {
    (cast, map, finder) = two_maps(3, 8, 5)
    cast.dev.send(merge_call(finder, map))
    tab = cast.eve.open_tab("/")
    expect tab.count(css(".complete")) == 0 and tab.count(css(".alert")) == 0
    expect tab.texts(css("#movable a")) == ["Postcode finder", "Supporter map"]
    tab.click("Move 5 days from Postcode finder")
    expect tab.is_visible("Move 5 days to “Supporter map”?")
    expect tab.has_text(css("dialog"), "It costs 10 days, and this won't complete it.")
    tab.click("Cancel")
    expect total(map) == 3
    tab.click("Move 5 days from Postcode finder")
    tab.click("Move 5 days")
    expect tab.count(css("#movable")) == 0 and tab.texts(css(".left")) == ["15 days left of 20"]
    suggestion = "Complete it with 2 days: Supporter map"
    expect tab.is_visible(suggestion) and cast.fay.open_tab("/").is_visible(suggestion)

    tab.visit("/requests/{finder}")
    expect tab.texts(css(".sentence"))[3..] == [
      "Dev merged this into “Supporter map”",
      "Eve (Events) moved 5 days from this to “Supporter map”",
    ]
    tab.visit("/requests/{map}")
    expect tab.texts(css(".sentence"))[3..] == [
      "Dev merged “Postcode finder” into this",
      "Eve (Events) moved 5 days from “Postcode finder” to this",
    ]
    expect tab.is_visible("8 of 10 days pledged") and tab.count(css("#waiting")) == 0
    tab.click("Withdraw 5 days from Supporter map")
    expect days_left(cast.eve) == 20
  })
}

test "her overview and both requests offer to move part of last quarter's pledge" with test_tabs {
  play(() => {
    (_, map, finder) = two_maps(6, 10, 6)
    wait(24h * 31)
    signed_in("dev").send(merge_call(finder, map))
    address: Text = each("/", "/requests/{map}", "/requests/{finder}")
    expect not signed_in("fay").open_tab(address).is_visible("Move 4 days from Postcode finder")
    tab = signed_in("eve").open_tab(address)
    tab.click("Move 4 days from Postcode finder")
    expect tab.is_visible("Move 4 of your 6 days to “Supporter map”?")
    expect tab.has_text(css("dialog"), "It costs 10 days, and this will complete it.")
    tab.click("Move 4 days")
    expect tab.has_text(css("body"), "has joined the queue")

    tab.click("Departments")
    tab.click("Events")
    expect tab.texts(css(".left")) == ["20 days left of 20"]
    expect tab.texts(css("td")) == [
      "Supporter map", "In the queue", "Apr 1, 2027, from Jan–Mar 2027", "Eve", "4", "",
      "Postcode finder", "Merged", "Mar 1, 2027", "Eve", "2", "Withdraw",
    ]
  })
}

test "a head who can't move a pledge is prompted to withdraw it, if it's this quarter's"
    with test_tabs {
  play(() => {
    (cast, map, finder) = two_maps(3, 8, 5)
    cast.dev.send(merge_call(finder, map))
    if each(true, false) { close_request(cast.dev, map) } else { pledge(cast.fay, map, 7) }
    tab = cast.eve.open_tab("/")
    expect tab.count(css("#movable")) == 0 and tab.texts(css("#withdrawable .badge")) == ["Merged"]
    expect tab.has_text(css(".alert"), "You could get 5 days back")
    tab.visit("/requests/{finder}")
    expect tab.has_text(css(".alert.warning"), "you may want to withdraw your days")
    tab.close()
    wait(24h * 31)
    expect signed_in("eve").open_tab("/").count(css(".alert")) == 0
  })
}

test "a head whose kept request is abandoned while she's being asked can withdraw instead"
    with test_tabs {
  play(() => {
    (cast, map, finder) = two_maps(6, 8, 3)
    cast.dev.send(merge_call(finder, map))
    tab = cast.eve.open_tab("/")
    tab.click("Move 3 days from Postcode finder")
    pledge(cast.fay, map, 4)
    cast.lead.send(abandon_call(map))
    wait(each(0s, 15s))  // The screen behind the question may have caught up, and lost its button.
    tab.click("Move 3 days")
    expect tab.has_text(css("body"), "The kept request has been abandoned, so nothing was moved.")
    expect days_left(cast.eve) == 17

    wait(15s)
    expect tab.is_visible(
      "You could get 3 days back, by withdrawing your pledges to requests marked Closed or Merged below."
    )
    tab.click("Withdraw 3 days from Postcode finder")
    expect days_left(cast.eve) == 20
  })
}

type Meanwhile = less | more | just_enough | too_much | completed | dearer | closed | merged

// What she's told on confirming that 5 days will move to a request that has 3 of its 10.
table told(meanwhile: Meanwhile) -> Str {
  :less or :more => "You've moved 5 days"
  :just_enough   => "Now 5 days would move to “Supporter map”, which costs 10 days, and complete it."
  :too_much      => "Now 4 days would move"
  :completed     => "already fully backed"
  :dearer        => "which costs 11 days, without completing it."
  :closed        => "has been closed"
  :merged        => "would move to “Atlas”"
}

test "a move does just what she confirmed, or she's told how things now stand" with test_tabs {
  set_time_limit(5m)
  play(() => {
    (cast, map, finder) = two_maps(3, 8, 5)
    cast.dev.send(merge_call(finder, map))
    tab = cast.eve.open_tab(each("/", "/requests/{map}"))
    tab.click("Move 5 days from Postcode finder")
    meanwhile = Meanwhile.all[each(0..Meanwhile.all.size)]
    match meanwhile {
      :less => cast.fay.send(withdrawing(cast.fay, map))
      :more => pledge(cast.fay, map, 1)
      :just_enough => pledge(cast.fay, map, 2)
      :too_much => pledge(cast.fay, map, 3)
      :completed => pledge(cast.fay, map, 7)
      :dearer => reprice(cast.dev, map, 11)
      :closed => close_request(cast.dev, map)
      :merged => cast.dev.send(merge_call(map, priced(cast, cast.fay, "Atlas", 10)))
    }

    wait(each(0s, 15s))  // The screen behind the question may have caught up, and lost its button.
    tab.click("Move 5 days")
    expect total(finder) == if meanwhile is :less | :more { 0 } else { 5 }
    expect tab.has_text(css("body"), told(meanwhile))
  })
}
