import calls { ExportCall }
import tasks
import server/scenarios { TestClient, wait }
import ./abandoning { abandon_call }
import ./account { signed_in }
import ./charity { days_left, details, pledge, pledging, priced, withdrawing }
import ./closing { close_request }
import ./main { play }
import ./merging { expect_refusal, merge_call, two_maps }
import ./people { invited }

with scenarios

// The call that would move her department's first pledge on a duplicate.
pub fn moving(head: TestClient, duplicate_id: Str) -> ExportCall<()> {
  offered = details(head, duplicate_id).own_pledges[0].move else panic("she's offered no move")
  Server.moves.move(Seen.of(offered))
}

fn total(id: Str) -> Int { details(signed_in("admin"), id).card.pledged }

test "last quarter's days move at no cost, and just those that moved come back on abandoning" {
  play(() => {
    (_, map, finder) = two_maps(6, 10, 6)
    wait(24h * 31)
    (lead, eve, fay) = (signed_in("admin"), signed_in("eve"), signed_in("fay"))
    lead.send(merge_call(finder, map))
    eve.send(moving(eve, finder))
    expect details(eve, map).card.stage is :queued and total(finder) == 2
    expect (days_left(eve), days_left(fay)) == (20, 20)
    lead.send(abandon_call(map))
    expect (days_left(eve), days_left(fay)) == (24, 26)
  })
}

test "a head with no days left completes a request by a move, and withdraws the rest" {
  play(() => {
    (cast, map, finder) = two_maps(6, 10, 6)
    cast.dev.send(merge_call(finder, map))
    rota = priced(cast, cast.eve, "Rota", 14)
    pledge(cast.eve, rota, 14)
    call = moving(cast.eve, finder)
    cast.eve.send(call)
    expect days_left(cast.eve) == 0
    expect details(cast.eve, rota).card.position == 1 and details(cast.eve, map).card.position == 2

    expect_refusal("are final", () => cast.eve.send(withdrawing(cast.eve, map)))
    expect_refusal("already fully backed", () => cast.eve.send(call))
    expect details(cast.eve, finder).own_pledges[0].move is none
    cast.eve.send(withdrawing(cast.eve, finder))
    expect days_left(cast.eve) == 2
  })
}

test "a move that would no longer complete a request is refused, and none is made twice" {
  play(() => {
    (cast, map, finder) = two_maps(6, 10, 6)
    cast.dev.send(merge_call(finder, map))
    stale = moving(cast.eve, finder)
    cast.fay.send(withdrawing(cast.fay, map))
    expect_refusal("Now 6 days would move", () => cast.eve.send(stale))
    call = moving(cast.eve, finder)
    cast.eve.send(call)
    expect details(cast.eve, map).card.stage is :open and (total(map), total(finder)) == (6, 0)
    expect_refusal("already been withdrawn or moved", () => cast.eve.send(call))
  })
}

test "a quarter's end doesn't stop a move that was confirmed before it" {
  play(() => {
    (cast, map, finder) = two_maps(3, 8, 5)
    cast.dev.send(merge_call(finder, map))
    call = moving(cast.eve, finder)
    wait(24h * 31)
    eve = signed_in("eve")
    eve.send(call)
    expect details(eve, map).own_pledges[0].stake.has_lapsed
    eve.send(withdrawing(eve, map))
    expect days_left(eve) == 20
  })
}

test "days move straight to the end of a chain" {
  play(() => {
    (cast, map, finder) = two_maps(3, 8, 5)
    atlas = priced(cast, cast.fay, "Atlas", 12)
    cast.dev.send(merge_call(finder, map))
    cast.dev.send(merge_call(map, atlas))
    cast.eve.send(moving(cast.eve, finder))
    expect (total(finder), total(map), total(atlas)) == (0, 3, 5)
    cast.fay.send(moving(cast.fay, map))
    expect (total(finder), total(map), total(atlas)) == (0, 0, 8)
  })
}

test "any head of its department moves a pledge, and nobody else" {
  play(() => {
    (cast, map, finder) = two_maps(3, 8, 5)
    cast.dev.send(merge_call(finder, map))
    call = moving(cast.eve, finder)
    for client in [copy cast.lead, copy cast.dev, copy cast.fay, invited("Olly").0] {
      expect_refusal("Only the department", () => client.send(call))
    }

    invited("Cal", :head, details(cast.eve, finder).card.department.id).0.send(call)
    expect details(cast.eve, map).own_pledges.map(it => it.author) == ["Cal"]
  })
}

test "a pledge doesn't move from a request that's only closed, or to one that's closed" {
  play(() => {
    (cast, map, finder) = two_maps(0, 8, 5)
    close_request(cast.dev, finder)
    call = Server.moves.move(Seen.of(Move {
      pledge_id: details(cast.eve, finder).own_pledges[0].stake.id,
      kept: Link { id: map, title: "Supporter map" },
      price: 10,
      days: 5,
      completes: false,
    }))

    expect_refusal("Only a merged request's", () => cast.eve.send(call))
    cast.dev.send(merge_call(finder, map))
    close_request(cast.dev, map)
    expect_refusal("has been closed", () => cast.eve.send(call))
    cast.dev.send(Server.closing.reopen(map))
    cast.eve.send(call)
    expect total(map) == 5
  })
}

test "a move counts as one change toward the daily limit" {
  set_time_limit(2m)
  play(() => {
    (cast, map, finder) = two_maps(0, 8, 1)
    for _ in 0..2 { pledge(cast.eve, finder, 1) }
    cast.dev.send(merge_call(finder, map))
    for _ in 0..294 { cast.eve.send(Server.history.comment(finder, "Any news?")) }
    for _ in 0..2 { cast.eve.send(moving(cast.eve, finder)) }
    expect_refusal("300 changes today", () => cast.eve.send(moving(cast.eve, finder)))
  })
}

test "of two moves at once that don't both fit, one is accepted, and the other can then complete it" {
  set_time_limit(2m)
  play(() => {
    (cast, map, finder) = two_maps(0, 20, 6)
    pledge(cast.fay, finder, 7)
    cast.dev.send(merge_call(finder, map))
    heads = each([copy cast.eve, copy cast.fay], [copy cast.fay, copy cast.eve])
    moves = heads.map(head => moving(head, finder))
    simulate(only: [], () => {
      statuses = tasks.map_index(2, i => heads[i].post_call(moves[i]).status())
      expect statuses.sorted() == [200, 400]
      refused = heads[if statuses[0] == 200 { 1 } else { 0 }]
      refused.send(moving(refused, finder))
      expect details(cast.dev, map).card.stage is :queued and (total(map), total(finder)) == (10, 3)
      expect (days_left(cast.eve), days_left(cast.fay)) == (14, 13)
    })
  })
}

test "of a move and a pledge at once that don't both fit, just one is accepted" {
  set_time_limit(2m)
  play(() => {
    (cast, map, finder) = two_maps(0, 8, 6)
    cast.dev.send(merge_call(finder, map))
    (call, giving) = (moving(cast.eve, finder), pledging(cast.fay, map, 7))
    simulate(only: [], () => {
      replies = tasks.map_index(2, i => if i == 0 {
        cast.eve.post_call(call)
      } else {
        cast.fay.post_call(giving)
      })

      has_moved = replies[0].status() == 200
      expect has_moved != (replies[1].status() == 200) and days_left(cast.eve) == 14
      expect (total(map), total(finder)) == if has_moved { (6, 0) } else { (7, 6) }
    })
  })
}

test "a pledge that's moved and withdrawn at once goes just one way" {
  set_time_limit(2m)
  play(() => {
    (cast, map, finder) = two_maps(0, 8, 6)
    cast.dev.send(merge_call(finder, map))
    both = [moving(cast.eve, finder), withdrawing(cast.eve, finder)]
    simulate(only: [], () => {
      statuses = tasks.map_index(2, i => cast.eve.post_call(both[i]).status())
      expect statuses.sorted() == [200, 404] and total(finder) == 0
      expect (total(map), days_left(cast.eve)) == if statuses[0] == 200 { (6, 14) } else { (0, 20) }
    })
  })
}

test "a move is saved whole and once, even if the server crashes or its disk fails" {
  set_time_limit(2m)
  play(() => {
    (cast, map, finder) = two_maps(6, 10, 6)
    cast.dev.send(merge_call(finder, map))
    (call, same_call) = (moving(cast.eve, finder), cast.eve.with_header("idempotency-key", "move"))
    _ = simulate(() => same_call.post_call(call))
    same_call.send(call)
    expect (total(map), total(finder), days_left(cast.eve)) == (10, 2, 14)
  })
}
