// What a head is asked before she completes a request with new days, and what comes of her answer.
import test_tabs { BrowserTab, css }
import server/scenarios { TestClient, wait }
import ./charity {
  charity, close_request, days_left, details, merge_call, pledge, priced, reprice, two_maps,
  withdrawing,
}
import ./logins { signed_in }
import ./main { play }

with scenarios

// How she gets to the question: by the button on her overview or the request's page, or by typing.
type Way = overview | button | typing

// Returns her tab, once it's asking whether to complete “Supporter map” with 4 days.
fn ask(head: TestClient, map: Str, way: Way) -> BrowserTab {
  tab = head.open_tab(if way is :overview { "/" } else { "/requests/{map}" })
  if way is :typing {
    tab.type("Days to pledge", "4")
    tab.click("Pledge")
  } else {
    tab.click("Complete it with 4 days: Supporter map")
  }

  expect tab.is_visible("Complete “Supporter map” with 4 days?")
  tab
}

// ## Days that she could move instead

const usual = "It will join the build queue, and nobody will be able to withdraw their pledge."

// The question's paragraphs, for a head who could move so many days.
table told_of(days: Int) -> List<Text> {
  0    => [usual]
  1    => [usual, "Your department has 1 day waiting to be moved here. Moving it costs nothing more."]
  else => [usual, "Your department has {days} days waiting to be moved here. Moving them costs nothing more."]
}

test "she's told of last quarter's days that could move, and can move them or go ahead"
    with test_tabs {
  set_time_limit(2m)
  play(() => {
    (_, map, finder) = two_maps(6, 8, 4)
    wait(24h * 31)
    signed_in("dev").send(merge_call(finder, map))
    eve = signed_in("eve")
    tab = ask(eve, map, Way.all[each(0..Way.all.size)])
    expect tab.texts(css("dialog p")) == told_of(4)

    goes_ahead = each(false, true)
    if goes_ahead {
      tab.click("Pledge 4 days")
    } else {
      tab.click("Cancel")
      tab.click("Move 4 days from Postcode finder")
      tab.click("Move 4 days")
    }

    expect details(eve, map).card.stage is :queued
    expect (days_left(eve), details(eve, finder).card.pledged)
      == if goes_ahead { (16, 4) } else { (20, 0) }
  })
}

test "she's told of all that are waiting, even if fewer would fit, and another head of none"
    with test_tabs {
  set_time_limit(2m)
  play(() => {
    (cast, map, finder) = two_maps(6, 8, 3)
    atlas = priced(cast, cast.eve, "Atlas", 8)
    pledge(cast.eve, atlas, 2)
    for id in [finder, atlas] { cast.dev.send(merge_call(id, map)) }
    way = Way.all[each(0..Way.all.size)]
    expect ask(cast.eve, map, way).texts(css("dialog p")) == told_of(5)
    expect ask(cast.fay, map, way).texts(css("dialog p")) == [usual]
  })
}

// What becomes of a request that has been backed.
type Fate = merged_in | merged_by_way_of_another | merged_elsewhere | closed | left_open

// What each head pledges in one quarter to the request that has each fate.
type Amount = Int where 0 <= it <= 3
data Spending { eve: [Amount; 5], fay: [Amount; 5] }

fn spend(spending: Spending, ids: [Text]) {
  for (head, amounts) in [(signed_in("eve"), spending.eve), (signed_in("fay"), spending.fay)] {
    for i, days in amounts {
      if days > 0 { pledge(head, ids[i], days) }
    }
  }
}

test "however she's asked, she's told of just the days that she could move there" (
  in_march: Spending,
  in_april: Spending,
) with test_tabs {
  set_time_limit(2m)
  play(() => {
    cast = charity(events_days: 30)
    (map, rota) = (priced(cast, cast.fay, "Supporter map", 10), priced(cast, cast.fay, "Rota", 50))
    pledge(cast.eve, map, 6)
    ids = Fate.all.map(fate => priced(cast, cast.eve, fate.name, 50))
    spend(in_march, ids)
    wait(24h * 31)
    spend(in_april, ids)

    (dev, eve) = (signed_in("dev"), signed_in("eve"))
    [merged_in, by_way, elsewhere, closed, _] = ids else panic("there are five fates")
    for (id, kept) in [(by_way, merged_in), (merged_in, map), (elsewhere, rota)] {
      dev.send(merge_call(id, kept))
    }

    close_request(dev, closed)
    movable = in_march.eve[..2].sum() + in_april.eve[..2].sum()
    for way in Way.all {
      expect ask(eve, map, way).texts(css("dialog p")) == told_of(movable)
    }
  })
}

// ## While she's being asked

test "a head is told if a request changes while she's being asked to confirm" with test_tabs {
  play(() => {
    cast = charity()
    map = priced(cast, cast.fay, "Map", 10)
    pledge(cast.fay, map, 6)
    tab = cast.eve.open_tab("/")
    tab.click("Complete it with 4 days: Map")
    is_repriced = each(true, false)
    if is_repriced { reprice(cast.dev, map, 11) } else { pledge(cast.fay, map, 1) }
    wait(15s)
    tab.click("Pledge 4 days")
    expect tab.has_text(
      css("body"),
      if is_repriced { "has changed" } else { "It only needs 3 days more." },
    )
    expect days_left(cast.eve) == 12
  })
}

test "a head keeps her days if a withdrawal means that they wouldn't complete it" with test_tabs {
  play(() => {
    cast = charity(events_days: 20)
    map = priced(cast, cast.fay, "Map", 10)
    pledge(cast.fay, map, 6)
    tab = cast.eve.open_tab("/requests/{map}")
    tab.click("Complete it with 4 days: Map")
    cast.fay.send(withdrawing(cast.fay, map))
    tab.click("Pledge 4 days")
    expect days_left(cast.eve) == 20 and details(cast.eve, map).card.pledged == 0
    expect tab.has_text(css("body"), "It now needs 10 days")
  })
}

type Meanwhile = nothing | less | none_left | swapped | more | completed | dearer | cheaper | closed

// What she's told on confirming 4 days toward 16, of which Fundraising had pledged 2 and then 10.
table told(meanwhile: Meanwhile) -> Str {
  :nothing or :swapped => "has joined the queue"
  :less                => "needs 6 days"
  :none_left           => "needs 16 days"
  :more                => "needs 3 days"
  :completed           => "already fully backed"
  :dearer              => "needs 5 days"
  :cheaper             => "needs 2 days"
  :closed              => "It has been closed."
}

test "a pledge that's confirmed as completing a request does so, or costs nothing" with test_tabs {
  set_time_limit(5m)
  play(() => {
    cast = charity()
    map = priced(cast, cast.fay, "Supporter map", 16)
    for days in [2, 10] { pledge(cast.fay, map, days) }
    tab = ask(cast.eve, map, Way.all[each(0..Way.all.size)])

    meanwhile = Meanwhile.all[each(0..Meanwhile.all.size)]
    match meanwhile {
      :nothing => {}
      :less => cast.fay.send(withdrawing(cast.fay, map))
      :none_left => {
        for _ in 0..2 { cast.fay.send(withdrawing(cast.fay, map)) }
      }
      :swapped => {
        cast.fay.send(withdrawing(cast.fay, map))
        pledge(cast.fay, map, 2)
      }
      :more => pledge(cast.fay, map, 1)
      :completed => pledge(cast.fay, map, 4)
      :dearer => reprice(cast.dev, map, 17)
      :cheaper => reprice(cast.dev, map, 14)
      :closed => close_request(cast.dev, map)
    }

    wait(each(0s, 15s))  // The screen behind the question may have caught up, and lost its button.
    tab.click("Pledge 4 days")
    completes = meanwhile is :nothing | :swapped
    expect days_left(cast.eve) == if completes { 8 } else { 12 }
    expect (details(cast.eve, map).card.stage is :queued) == (completes or meanwhile is :completed)
    expect tab.has_text(css("body"), told(meanwhile))
  })
}

// What can happen while she's being asked to confirm.
type Setback = canceled | escaped | repriced | outpledged | offline

test "the days that she typed stay if her pledge isn't made" with test_tabs {
  play(() => {
    cast = charity()
    map = priced(cast, cast.fay, "Map", 10)
    tab = cast.eve.open_tab("/requests/{map}")
    tab.type("Days to pledge", "10")
    tab.click("Pledge")
    setback = Setback.all[each(0..Setback.all.size)]
    match setback {
      :canceled => tab.click("Cancel")
      :escaped => tab.press("escape")
      :repriced => reprice(cast.dev, map, 11)
      :outpledged => pledge(cast.fay, map, 1)
      :offline => tab.set_network(:offline)
    }

    if setback is not (:canceled | :escaped) { tab.click("Pledge 10 days") }
    wait(45s)
    expect tab.value("Days to pledge") == "10" and days_left(cast.eve) == 12
  })
}

test "going back while she's being asked pledges nothing, and she can be asked again"
    with test_tabs {
  play(() => {
    cast = charity()
    pledge(cast.fay, priced(cast, cast.fay, "Map", 10), 6)
    tab = cast.eve.open_tab("/")
    tab.click("Map")
    tab.click("Complete it with 4 days: Map")
    expect tab.is_visible("Complete “Map” with 4 days?") and tab.is_focused("Cancel")
    tab.back()
    expect not tab.is_visible("Pledge 4 days") and days_left(cast.eve) == 12
    tab.click("Complete it with 4 days: Map")
    tab.click("Pledge 4 days")
    expect days_left(cast.eve) == 8
  })
}
