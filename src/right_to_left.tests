// These measure the page, so they run in Chromium.
import calls { Edit }
import test_tabs { BoundingBox, css }
import server/scenarios { wait }
import ./account
import ./charity { charity, merge_call, pledge, post, priced }
import ./main { play }

with scenarios

fn right_edge(box: BoundingBox) -> F64 { box.x + box.width }

test "the arrow points from the duplicate to the kept request, with Arabic titles" with test_tabs {
  play(() => {
    cast = charity()
    map = priced(cast, cast.fay, "خريطة الداعمين", 10)
    finder = priced(cast, cast.eve, "جدول المتطوعين", 8)
    pledge(cast.eve, finder, 5)
    cast.dev.send(merge_call(finder, map))
    tab = cast.eve.open_tab(each("/", "/requests/{map}"))
    from = tab.bounding_box(css(".list a:has(+ a)", text: "جدول المتطوعين"))
    to = tab.bounding_box(css(".list a + a", text: "خريطة الداعمين"))
    expect from.y == to.y and right_edge(from) < to.x
  })
}

test "an Arabic name leaves the time of posting whole, at the end of its line" with test_tabs {
  play(() => {
    cast = charity()
    map = post(cast.eve, "Map")
    wait(2m)
    (line, time) = (css("hgroup span:has(time)"), css("hgroup time", text: "2 minutes ago"))
    usual_width = cast.fay.open_tab("/requests/{map}").bounding_box(time).width

    _ = cast.eve.send(Server.account.rename(Edit.of("Eve", "فاطمة حسن")))
    tab = cast.eve.open_tab("/requests/{map}")
    expect tab.texts(line) == ["Posted by فاطمة حسن 2 minutes ago"]
    expect (tab.bounding_box(time).width - usual_width).abs() < 1.0
    expect (right_edge(tab.bounding_box(time)) - right_edge(tab.bounding_box(line))).abs() < 1.0
  })
}
