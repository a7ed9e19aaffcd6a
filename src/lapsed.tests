// What a request's page says of pledges whose quarter has ended.
import calls { Edit }
import test_tabs { BrowserTab, css }
import server/scenarios { TestClient, wait }
import ./account
import ./charity {
  charity, close_request, days_left, merge_call, moving, pledge, priced, two_maps, withdrawing,
}
import ./closing
import ./logins { signed_in }
import ./main { play }

with scenarios

fn page(head: TestClient, id: Str) -> BrowserTab { head.open_tab("/requests/{id}") }

fn pledge_rows() -> Text { css("#own-pledges li > div") }

fn advises_withdrawing(tab: BrowserTab) -> Bool {
  tab.has_text(css("aside"), "you may want to withdraw your days")
}

test "a pledge that was moved from last quarter can be told from a new one" with test_tabs {
  play(() => {
    (_, map, finder) = two_maps(0, 8, 4)
    wait(24h * 31)
    signed_in("dev").send(merge_call(finder, map))
    eve = signed_in("eve")
    eve.send(moving(eve, finder))
    pledge(eve, map, 4)
    tab = page(eve, map)
    expect tab.texts(pledge_rows())
      == ["4 days Eve, Apr 1, 2027 From Jan–Mar 2027", "4 days Eve, Apr 1, 2027"]
    expect days_left(eve) == 16
    tab.click(css("#own-pledges li:last-child button"))
    expect days_left(eve) == 20
  })
}

test "the quarter isn't cut off, even on a phone with a long name and two buttons" with test_tabs {
  play(() => {
    (cast, map, finder) = two_maps(0, 8, 4)
    _ = cast.eve.send(Server.account.rename(Edit.of("Eve", "Evangelina Featherstonehaugh")))
    cast.dev.send(merge_call(finder, map))
    wait(24h * 31)
    tab = page(signed_in("eve"), finder)
    tab.resize(360, 800)
    expect not tab.overflows_horizontally(css("#own-pledges small", showing: "Jan–Mar 2027"))
  })
}

test "a closed request or a stranded duplicate advises withdrawing only this quarter's days"
    with test_tabs {
  set_time_limit(2m)
  play(() => {
    (_, map, finder) = two_maps(0, 8, 4)
    wait(24h * 31)
    (dev, eve, fay) = (signed_in("dev"), signed_in("eve"), signed_in("fay"))
    pledge(fay, finder, 1)
    is_merged = each(false, true)
    if is_merged {
      dev.send(merge_call(finder, map))
      pledge(fay, map, 10)
    } else {
      close_request(dev, finder)
    }

    tab = page(eve, finder)
    expect advises_withdrawing(page(fay, finder)) and not advises_withdrawing(tab)
    tab.click("Withdraw 4 days from Postcode finder")
    expect tab.is_visible("Withdraw 4 days from Jan–Mar 2027?")
    tab.click("Cancel")
    if is_merged { return }

    dev.send(Server.closing.reopen(finder))
    pledge(eve, finder, 2)
    close_request(dev, finder)
    expect advises_withdrawing(page(eve, finder))
  })
}

// What happens to the finder once she has pledged to it.
table Fate    | is_stranded: Bool {
  left_open   | false
  backed      | false
  closed      | true
  movable     | false
  kept_closed | true
  kept_backed | true
}

// She pledges 1 day in March, 2 in April and 3 in July, or just some of those, and looks in July.
test "each earlier quarter is named, and she's only advised to withdraw if that gains her days"
    with test_tabs {
  set_time_limit(2m)
  play(() => {
    cast = charity()
    (map, finder) = (priced(cast, cast.fay, "Map", 10), priced(cast, cast.eve, "Finder", 10))
    amounts: List<Int> = each([1, 2], [3], [1, 2, 3])
    if amounts.has(1) { pledge(cast.eve, finder, 1) }
    wait(24h * 31)
    if amounts.has(2) { pledge(signed_in("eve"), finder, 2) }
    wait(24h * 91)
    (dev, eve, fay) = (signed_in("dev"), signed_in("eve"), signed_in("fay"))
    if amounts.has(3) { pledge(eve, finder, 3) }

    fate = Fate.all[each(0..Fate.all.size)]
    if fate is :movable | :kept_closed | :kept_backed { dev.send(merge_call(finder, map)) }
    match fate {
      :left_open | :movable => {}
      :backed => pledge(fay, finder, 10 - amounts.sum())
      :closed => close_request(dev, finder)
      :kept_closed => close_request(dev, map)
      :kept_backed => pledge(fay, map, 10)
    }

    rows: List<Text> = [
      "1 day Eve, Mar 1, 2027 From Jan–Mar 2027",
      "2 days Eve, Apr 1, 2027 From Apr–Jun 2027",
      "3 days Eve, Jul 1, 2027",
    ]
    tab = page(eve, finder)
    expect tab.texts(pledge_rows()) == amounts.map(days => rows[days - 1])
    is_advised = advises_withdrawing(tab)
    tab.click("Overview")
    expect tab.has_text(css("main"), "by withdrawing your pledges") == is_advised

    had = days_left(eve)
    if fate is not :backed {
      for _ in amounts { eve.send(withdrawing(eve, finder)) }
    }

    expect is_advised == (fate.is_stranded and days_left(eve) > had)
  })
}
