import calls { Edit }
import test_tabs { css }
import server/scenarios
import ./board
import ./charity {
  abandon_call, at_once, close_request, days_left, details, expect_refusal, merge_call, pledge,
  post, priced, reprice, two_maps, withdrawing,
}
import ./closing
import ./history
import ./main { play }
import ./queue
import ./requests { Wording }

with scenarios

test "a request that's unpriced, open or closed is merged, which moves no days" {
  play(() => {
    (cast, map, finder) = two_maps(3, 8, 5)
    (atlas, globe) = (post(cast.eve, "Atlas"), priced(cast, cast.eve, "Globe", 4))
    close_request(cast.eve, globe)
    kept = details(cast.dev, map).card
    for id in [copy finder, atlas, globe] {
      each(cast.dev, cast.lead).send(merge_call(id, map))
      expect details(cast.dev, id).card.stage is :merged
    }

    shown = cast.dev.send(Server.board.current())
    expect shown.open == [kept] and shown.unpriced.is_empty()
    expect details(cast.dev, finder).card.pledged == 5
    expect (days_left(cast.eve), days_left(cast.fay)) == (15, 17)
  })
}

test "a head can't merge, and nobody merges a request into itself" {
  play(() => {
    (cast, map, finder) = two_maps(3, 8, 5)
    expect_refusal(
      "Only the web team",
      () => each(cast.eve, cast.fay).send(merge_call(finder, map)),
    )
    expect_refusal("into itself", () => cast.lead.send(merge_call(map, map)))
  })
}

test "a fully backed request isn't merged, and nothing is merged into one that isn't open" {
  set_time_limit(2m)
  play(() => {
    (cast, map, finder) = two_maps(3, 8, 5)
    backed =
      ["Shipped", "Building", "Abandoned", "Waiting"].map(it => priced(cast, cast.fay, it, 1))
    for id in backed { pledge(cast.fay, id, 1) }
    for id in backed[..2] { cast.dev.send(Server.queue.start(id)) }
    cast.dev.send(Server.queue.ship(backed[0]))
    cast.lead.send(abandon_call(backed[2]))
    for i, id in backed {
      words = if i == 2 { "abandoned" } else { "already fully backed" }
      expect_refusal(words, () => cast.lead.send(merge_call(id, map)))
    }

    close_request(cast.dev, finder)
    for id in backed + [finder, post(cast.eve, "Unpriced")] {
      expect_refusal("that's open", () => cast.lead.send(merge_call(map, id)))
    }
  })
}

test "a duplicate can only be commented on and withdrawn from" {
  set_time_limit(2m)
  play(() => {
    (cast, map, finder) = two_maps(3, 8, 5)
    (atlas, globe) = (post(cast.eve, "Atlas"), priced(cast, cast.eve, "Globe", 4))
    for id in [copy finder, copy atlas] { cast.dev.send(merge_call(id, map)) }
    wording = details(cast.eve, atlas).brief.wording
    rewording = Server.requests.reword(atlas, Edit.of(wording, Wording { ..wording, need: "More" }))

    words = "It has been merged"
    expect_refusal(words, () => { _ = cast.eve.send(rewording) })
    expect_refusal(words, () => pledge(cast.eve, finder, 1))
    expect_refusal(words, () => reprice(cast.dev, finder, 5))
    expect_refusal(words, () => close_request(cast.dev, finder))
    expect_refusal(words, () => cast.dev.send(Server.closing.reopen(finder)))
    expect_refusal(words, () => cast.dev.send(merge_call(finder, globe)))
    expect_refusal("that's open", () => cast.dev.send(merge_call(map, finder)))

    cast.fay.send(Server.history.comment(finder, "Join us."))
    cast.eve.send(withdrawing(cast.eve, finder))
    expect days_left(cast.eve) == 20 and details(cast.eve, finder).card.stage is :merged
  })
}

test "a merge is refused if either request has changed since it was shown" {
  play(() => {
    (cast, map, finder) = two_maps(3, 8, 5)
    (stale, id) = (merge_call(finder, map), each(finder, map))
    if each(true, false) { reprice(cast.dev, id, 9) } else { pledge(cast.fay, id, 1) }
    expect_refusal("has changed", () => cast.dev.send(stale))
  })
}

test "of two developers who merge requests into each other at once, just one succeeds" {
  set_time_limit(2m)
  play(() => {
    (cast, map, finder) = two_maps(3, 8, 5)
    (one_way, other_way) = (merge_call(finder, map), merge_call(map, finder))
    simulate(only: [], () => {
      replies = at_once([cast.dev.new_call(one_way), cast.lead.new_call(other_way)])
      expect replies.map(reply => reply.status()).sorted() == [200, 403]
      kept_id = if replies[0].status() == 200 { map } else { finder }
      expect cast.dev.send(Server.board.current()).open.map(card => card.id) == [kept_id]
    })
  })
}

test "only the web team closes a request that has had another merged into it" {
  play(() => {
    (cast, map, finder) = two_maps(0, 8, 5)
    cast.dev.send(merge_call(finder, map))
    expect_refusal("merged into it", () => close_request(cast.fay, map))
    close_request(cast.dev, map)
  })
}

test "a merge is in both histories, and once among the latest eight lines" with test_tabs {
  play(() => {
    (cast, map, finder) = two_maps(3, 8, 5)
    _ = priced(cast, cast.fay, "Rota", 3)
    cast.dev.send(merge_call(finder, map))
    tab = cast.eve.open_tab("/requests/{finder}")
    expect tab.is_visible("Merged") and tab.is_visible("Dev merged this into “Supporter map”")
    tab.visit("/requests/{map}")
    expect tab.is_visible("Dev merged “Postcode finder” into this")
    tab.visit("/")
    latest = tab.texts(css("#recent .sentence"))
    expect latest.size == 8
      and latest[..2]
        == ["Dev merged “Postcode finder” into “Supporter map”", "Dev priced “Rota” at 3 days"]
  })
}

test "a merge counts as one change toward the daily limit" {
  set_time_limit(2m)
  play(() => {
    (cast, map, finder) = two_maps(3, 8, 5)
    for _ in 0..298 {
      cast.lead.send(Server.history.comment(finder, "Isn't this the map?"))
    }

    for title in ["Atlas", "Globe"] { cast.lead.send(merge_call(post(cast.eve, title), map)) }
    expect_refusal("300 changes today", () => cast.lead.send(merge_call(finder, map)))
  })
}

test "a developer finds the kept request by its title, and sees both before merging"
    with test_tabs {
  play(() => {
    (cast, map, finder) = two_maps(3, 8, 5)
    _ = priced(cast, cast.eve, "Rota", 4)
    _ = post(cast.eve, "Unpriced map")
    expect not cast.eve.open_tab("/requests/{finder}").is_visible("Merge into another")
    tab = cast.dev.open_tab("/requests/{finder}")
    tab.click("Merge into another")
    expect tab.texts(css("[role=option] strong")) == ["Rota", "Supporter map"]
    tab.type("Title of the request to keep", "MAP")
    tab.click(css("[role=option]"))
    expect tab.texts(css("#pair h3")) == ["Postcode finder", "Supporter map"]
    expect tab.texts(css("#pair .figures span")) == ["5 of 8 days pledged", "3 of 10 days pledged"]
    expect tab.texts(css("#pair .backers")) == ["Events 5", "Fundraising 3"]
    tab.click("Merge them")
    expect tab.is_visible("Merged") and tab.count(css("main header button")) == 0
    expect tab.count(css("dialog")) == 0

    tab.click(css("#kept a"))
    expect tab.address() == "/requests/{map}" and tab.is_visible("3 of 10 days pledged")
    expect tab.texts(css("#duplicates a")) == ["Postcode finder"]
    expect tab.is_visible("5 days waiting") and tab.texts(css("#waiting .backers")) == ["Events 5"]
  })
}

test "a developer is stopped if a price changes while they're comparing the two" with test_tabs {
  play(() => {
    (cast, map, _) = two_maps(0, 8, 5)
    tab = cast.dev.open_tab("/requests/{post(cast.eve, "Atlas")}")
    tab.click("Merge into another")
    tab.click(css("[role=option] strong", text: "Postcode finder"))
    tab.click("Choose another")
    tab.click(css("[role=option] strong", text: "Supporter map"))
    expect tab.texts(css("#pair p.muted")) == ["No price yet", "No backers", "No backers"]
    reprice(cast.lead, map, 12)
    scenarios.wait(each(0s, 15s))
    tab.click("Merge them")
    expect not tab.is_visible("Merged") and tab.is_visible("0 of 12 days pledged")
    tab.click("Merge them")
    expect tab.is_visible("Merged")
  })
}

test "the end of a chain is the kept request for them all, and shows their days while it's open"
    with test_tabs {
  play(() => {
    (cast, map, finder) = two_maps(3, 8, 5)
    atlas = priced(cast, cast.fay, "Atlas", 12)
    cast.dev.send(merge_call(finder, map))
    cast.dev.send(merge_call(map, atlas))
    expect_refusal("that's open", () => cast.dev.send(merge_call(atlas, each(finder, map))))
    tab = cast.dev.open_tab("/requests/{each(finder, map)}")
    expect tab.texts(css("#kept a")) == ["Atlas"] and tab.count(css("#duplicates")) == 0
    tab.click(css("#kept a"))
    expect tab.texts(css("#duplicates a")) == ["Supporter map", "Postcode finder"]
    expect tab.is_visible("8 days waiting")
    expect tab.texts(css("#waiting .backers > span")) == ["Fundraising 3", "Events 5"]

    close_request(cast.dev, atlas)
    tab.reload()
    expect tab.count(css("#duplicates a")) == 2 and tab.count(css("#waiting")) == 0
  })
}
