// What a request's page says of pledges whose quarter has ended.
import test_tabs { BrowserTab, css }
import server/scenarios { TestClient, wait }
import ./account { signed_in }
import ./charity { days_left, pledge }
import ./closing { close_request }
import ./main { play }
import ./merging { merge_call, two_maps }
import ./moves { moving }

with scenarios

fn page(head: TestClient, id: Str) -> BrowserTab { head.open_tab("/requests/{id}") }

fn advises_withdrawing(tab: BrowserTab) -> Bool {
  tab.has_text(css("aside"), "you may want to withdraw your days")
}

test "a pledge that was moved from last quarter can be told from a new one" with test_tabs {
  play(() => {
    (_, map, finder) = two_maps(0, 8, 4)
    wait(24h * 31)
    signed_in("dev").send(merge_call(finder, map))
    eve = signed_in("eve")
    eve.send(moving(eve, finder))
    pledge(eve, map, 4)
    tab = page(eve, map)
    expect tab.texts(css("#own-pledges small"))
      == ["Eve, Apr 1, 2027, from Jan–Mar 2027", "Eve, Apr 1, 2027"]
    expect days_left(eve) == 16
    tab.click(css("#own-pledges li:last-child button"))
    expect days_left(eve) == 20
  })
}

test "a closed request or a stranded duplicate advises withdrawing only this quarter's days"
    with test_tabs {
  set_time_limit(2m)
  play(() => {
    (_, map, finder) = two_maps(0, 8, 4)
    wait(24h * 31)
    (dev, eve, fay) = (signed_in("dev"), signed_in("eve"), signed_in("fay"))
    pledge(fay, finder, 1)
    is_merged = each(false, true)
    if is_merged {
      dev.send(merge_call(finder, map))
      pledge(fay, map, 10)
    } else {
      close_request(dev, finder)
    }

    tab = page(eve, finder)
    expect advises_withdrawing(page(fay, finder)) and not advises_withdrawing(tab)
    tab.click("Withdraw 4 days from Postcode finder")
    expect tab.is_visible("Withdraw 4 days from Jan–Mar 2027?")
    tab.click("Cancel")
    if is_merged { return }

    dev.send(Server.closing.reopen(finder))
    pledge(eve, finder, 2)
    close_request(dev, finder)
    expect advises_withdrawing(page(eve, finder))
  })
}
