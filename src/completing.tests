// What a head is asked before she completes a request with new days.
import test_tabs { BrowserTab, css }
import server/scenarios { TestClient, wait }
import ./charity {
  charity, close_request, days_left, details, merge_call, pledge, priced, two_maps,
}
import ./logins { signed_in }
import ./main { play }

with scenarios

const usual = "It will join the build queue, and nobody will be able to withdraw their pledge."

// The question's paragraphs, for a head who could move so many days.
table told_of(days: Int) -> List<Text> {
  0    => [usual]
  1    => [usual, "Your department has 1 day waiting to be moved here. Moving it costs nothing more."]
  else => [usual, "Your department has {days} days waiting to be moved here. Moving them costs nothing more."]
}

type Way = overview | button | typing

// Returns her tab, once it's asking whether to complete the map with 4 days.
fn ask(head: TestClient, map: Str, way: Way) -> BrowserTab {
  tab = head.open_tab(if way is :overview { "/" } else { "/requests/{map}" })
  if way is :typing {
    tab.type("Days to pledge", "4")
    tab.click("Pledge")
  } else {
    tab.click("Complete it with 4 days: Supporter map")
  }

  expect tab.is_visible("Complete “Supporter map” with 4 days?")
  tab
}

test "she's told of last quarter's days that could move, and can move them or go ahead"
    with test_tabs {
  set_time_limit(2m)
  play(() => {
    (_, map, finder) = two_maps(6, 8, 4)
    wait(24h * 31)
    signed_in("dev").send(merge_call(finder, map))
    eve = signed_in("eve")
    tab = ask(eve, map, Way.all[each(0..Way.all.size)])
    expect tab.texts(css("dialog p")) == told_of(4)

    goes_ahead = each(false, true)
    if goes_ahead {
      tab.click("Pledge 4 days")
    } else {
      tab.click("Cancel")
      tab.click("Move 4 days from Postcode finder")
      tab.click("Move 4 days")
    }

    expect details(eve, map).card.stage is :queued
    expect (days_left(eve), details(eve, finder).card.pledged)
      == if goes_ahead { (16, 4) } else { (20, 0) }
  })
}

test "she's told of all that are waiting, even if fewer would fit, and another head of none"
    with test_tabs {
  set_time_limit(2m)
  play(() => {
    (cast, map, finder) = two_maps(6, 8, 3)
    atlas = priced(cast, cast.eve, "Atlas", 8)
    pledge(cast.eve, atlas, 2)
    for id in [finder, atlas] { cast.dev.send(merge_call(id, map)) }
    way = Way.all[each(0..Way.all.size)]
    expect ask(cast.eve, map, way).texts(css("dialog p")) == told_of(5)
    expect ask(cast.fay, map, way).texts(css("dialog p")) == [usual]
  })
}

// What becomes of a request that has been backed.
type Fate = merged_in | merged_by_way_of_another | merged_elsewhere | closed | left_open

// What each head pledges in one quarter to the request that has each fate.
type Amount = Int where 0 <= it <= 3
data Spending { eve: [Amount; 5], fay: [Amount; 5] }

fn spend(spending: Spending, ids: [Text]) {
  for (head, amounts) in [(signed_in("eve"), spending.eve), (signed_in("fay"), spending.fay)] {
    for i, days in amounts {
      if days > 0 { pledge(head, ids[i], days) }
    }
  }
}

test "however she's asked, she's told of just the days that she could move there" (
  in_march: Spending,
  in_april: Spending,
) with test_tabs {
  set_time_limit(2m)
  play(() => {
    cast = charity(events_days: 30)
    (map, rota) = (priced(cast, cast.fay, "Supporter map", 10), priced(cast, cast.fay, "Rota", 50))
    pledge(cast.eve, map, 6)
    ids = Fate.all.map(fate => priced(cast, cast.eve, fate.name, 50))
    spend(in_march, ids)
    wait(24h * 31)
    spend(in_april, ids)

    (dev, eve) = (signed_in("dev"), signed_in("eve"))
    [merged_in, by_way, elsewhere, closed, _] = ids else panic("there are five fates")
    for (id, kept) in [(by_way, merged_in), (merged_in, map), (elsewhere, rota)] {
      dev.send(merge_call(id, kept))
    }

    close_request(dev, closed)
    movable = in_march.eve[..2].sum() + in_april.eve[..2].sum()
    for way in Way.all {
      expect ask(eve, map, way).texts(css("dialog p")) == told_of(movable)
    }
  })
}
