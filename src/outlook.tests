import test_tabs { css }
import server/scenarios { becomes_true, wait }
import ./busy_board { busy_board }
import ./charity {
  Charity, charity, close_request, merge_call, new_head, pledge, post, priced, two_maps,
  withdrawing,
}
import ./logins { signed_in }
import ./main { play }

with scenarios

// Posts a request that a rich department has partly backed.
fn part_backed(cast: Charity, title: Str, price: Int, pledged: Int) -> Text {
  id = priced(cast, cast.fay, title, price)
  pledge(signed_in("rich"), id, pledged)
  id
}

test "a head sees what she has left, and the nearly backed requests that it could complete"
    with test_tabs {
  play(() => {
    (cast, _) = (charity(), new_head("Rich", "Legacies", 200))
    pledge(cast.eve, priced(cast, cast.eve, "Done", 3), 3)
    pledge(cast.eve, priced(cast, cast.eve, "Huge", 90), 2)
    _ = part_backed(cast, "Just within reach", price: 20, pledged: 13)
    _ = part_backed(cast, "A day too far", price: 20, pledged: 12)
    _ = part_backed(cast, "Exactly half", price: 8, pledged: 4)
    _ = part_backed(cast, "Under half", price: 7, pledged: 3)
    _ = part_backed(cast, "Almost there", price: 30, pledged: 28)
    close_request(cast.dev, part_backed(cast, "Closed", price: 5, pledged: 4))
    _ = post(cast.eve, "Unpriced")

    tab = cast.eve.open_tab("/")
    expect tab.texts(css(".left")) == ["7 days left of 12"]
    expect tab.texts(css(".key li"))
      == ["3 spent on fully backed requests", "2 pledged, but not yet final", "7 free to pledge"]
    expect tab.is_visible("Days that aren't pledged by Mar 31 don't carry over.")
    expect tab.texts(css("#within-reach h3"))
      == ["Almost there", "Exactly half", "Just within reach"]
    expect tab.is_visible(
      "You have enough for any one of these, or for the first 2 together, at 6 days."
    )
    expect tab.texts(css("#withdrawable a")) == ["Huge"]

    tab.click("Complete it with 4 days: Exactly half")
    tab.click("Pledge 4 days")
    expect tab.is_visible("“Exactly half” is fully backed, and has joined the queue.")
    expect tab.texts(css(".left")) == ["3 days left of 12"]
    expect tab.texts(css("#within-reach h3")) == ["Almost there"]
    expect tab.is_visible("You could put this in the queue for 2 days.")
  })
}

test "a head who could complete either of two requests, but not both, is told so" with test_tabs {
  play(() => {
    cast = charity(events_days: 20)
    pledge(cast.eve, priced(cast, cast.eve, "Huge", 50), 15)
    pledge(cast.fay, priced(cast, cast.fay, "Map", 10), 6)
    pledge(cast.fay, priced(cast, cast.fay, "App", 8), 5)
    tab = cast.eve.open_tab("/")
    expect tab.texts(css("#within-reach h3")) == ["App", "Map"]
    expect tab.texts(css("#within-reach hgroup p")) == ["You have enough for any one of these."]
  })
}

test "a request comes within reach as another department pledges" with test_tabs {
  play(() => {
    cast = charity()
    (map, app) = (priced(cast, cast.fay, "Map", 16), priced(cast, cast.fay, "App", 8))
    tab = cast.eve.open_tab("/")
    expect tab.is_visible("No request that's at least half backed is within reach of your 12 days.")
    pledge(cast.fay, map, 8)
    pledge(cast.fay, app, 4)
    expect becomes_true(
      15s,
      () => tab.is_visible("You could put them all in the queue for 12 days."),
    )
  })
}

test "a head is prompted to take back her days from a closed request" with test_tabs {
  play(() => {
    cast = charity()
    map = priced(cast, cast.fay, "Map", 20)
    pledge(cast.eve, map, 12)
    close_request(cast.dev, map)
    tab = cast.eve.open_tab("/")
    expect tab.is_visible("You have no days left this quarter.")
    expect tab.has_text(css(".alert"), "You could get 12 days back")
    tab.click("Withdraw 12 days from Map")
    expect tab.texts(css(".left")) == ["12 days left of 12"] and tab.count(css(".alert")) == 0
  })
}

test "last quarter's pledges are still listed, but don't count against this one" with test_tabs {
  play(() => {
    cast = charity()
    pledge(cast.eve, priced(cast, cast.eve, "Done", 3), 3)
    map = priced(cast, cast.fay, "Map", 20)
    pledge(cast.eve, map, 5)
    close_request(cast.dev, map)
    wait(24h * 31)
    tab = signed_in("eve").open_tab("/")
    expect tab.texts(css(".key li"))
      == ["0 spent on fully backed requests", "0 pledged, but not yet final", "12 free to pledge"]
    expect tab.texts(css("#withdrawable small")) == ["5 days from Jan–Mar 2027"]
    expect tab.count(css(".alert")) == 0
  })
}

test "a head can follow what she has asked for or backed, until it ships" with test_tabs {
  play(() => {
    tab = busy_board().0.eve.open_tab("/")
    expect tab.texts(css("#followed a")) == [
      "Print name badges from the guest list",
      "Volunteer expense claims",
      "One page for email preferences",
      "Map of supporters by postcode",
      "Scan tickets at the door",
      "Silent auction by phone",
    ]
    expect tab.texts(css("#followed small")) == [
      "Number 1 in the queue",
      "Number 2 in the queue",
      "Needs 3 days more",
      "Needs 3 days more",
    ]
  })
}

fn followed_titles(head: scenarios.TestClient) -> List<Text> {
  (head.send(Server.outlook.mine())?.followed else []).map(card => card.title)
}

test "a department that posted or backs a duplicate follows the kept request" {
  play(() => {
    (cast, map, finder) = two_maps(0, 8, 5)
    val = new_head("Val", "Volunteering", 5)
    pledge(val, finder, 1)
    cast.eve.send(withdrawing(cast.eve, finder))
    cast.dev.send(merge_call(finder, map))
    expect followed_titles(cast.eve) == ["Supporter map"]
      and followed_titles(val) == ["Supporter map"]

    cast.dev.send(merge_call(map, priced(cast, cast.fay, "Atlas", 12)))
    expect followed_titles(cast.eve) == ["Atlas"] and followed_titles(val) == ["Atlas"]
    val.send(withdrawing(val, finder))
    expect followed_titles(val).is_empty()
  })
}
