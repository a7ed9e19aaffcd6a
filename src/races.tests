// Several people acting at the same moment, and a server that crashes under them.
import calls { Edit }
import server/scenarios { anonymous }
import ./account
import ./charity {
  allotting_to_events, at_once, charity, days_left, details, new_head, pledge, pledging, priced,
  withdrawing,
}
import ./logins { appointing, invited, send_invitation, signed_in }
import ./main { play }
import ./people { Position }
import ./reset
import ./schedule

with scenarios

test "five heads race to give 3 days each toward 10, and exactly three succeed" {
  set_time_limit(2m)
  play(() => {
    cast = charity()
    map = priced(cast, cast.fay, "Map", 10)
    heads = ["Al", "Bo", "Cy", "Di", "Ed"].map(name => new_head(name, "Team {name}", 5))
    pledges = heads.map(head => head.new_call(pledging(head, map, 3)))
    simulate(only: [], () => {
      replies = at_once(pledges)
      expect replies.count(reply => reply.status() == 200) == 3
      expect replies.count(reply => reply.contains("It only needs 1 day more.")) == 2
      expect details(cast.dev, map).card.pledged == 9
      expect heads.map(head => days_left(head)).sorted() == [2, 2, 2, 5, 5]
    })
  })
}

test "a department can't overspend by pledging to three requests at once" {
  set_time_limit(2m)
  play(() => {
    cast = charity()
    pledges =
      ["Map", "App", "Rota"].map(title => pledging(cast.eve, priced(cast, cast.fay, title, 9), 5))
    simulate(only: [], () => {
      replies = at_once(pledges.map(call => cast.eve.new_call(call)))
      expect replies.count(reply => reply.status() == 200) == 2 and days_left(cast.eve) == 2
    })
  })
}

test "a withdrawal that races the last pledge either comes first or is refused" {
  set_time_limit(2m)
  play(() => {
    cast = charity()
    map = priced(cast, cast.fay, "Map", 10)
    pledge(cast.eve, map, 4)
    must_complete = each(false, true)
    (leaving, completing) = (withdrawing(cast.eve, map), pledging(cast.fay, map, 6, must_complete))
    simulate(only: [], () => {
      replies = at_once([cast.eve.new_call(leaving), cast.fay.new_call(completing)])
      card = details(cast.dev, map).card
      if replies[0].contains("its pledges are final") {
        expect card.stage is :queued and card.pledged == 10 and days_left(cast.eve) == 8
      } else if must_complete {
        expect replies[1].contains("It now needs 10 days")
        expect card.pledged == 0 and (days_left(cast.fay), days_left(cast.eve)) == (20, 12)
      } else {
        expect card.stage is :open and card.pledged == 6 and days_left(cast.eve) == 12
      }
    })
  })
}

test "of a pledge and a cut in the allowance that don't both fit, just one is taken" {
  set_time_limit(2m)
  play(() => {
    cast = charity()
    giving = pledging(cast.eve, priced(cast, cast.fay, "Map", 10), 8)
    cutting = allotting_to_events(cast.lead, 5)
    simulate(only: [], () => {
      replies = at_once([cast.eve.new_call(giving), cast.lead.new_call(cutting)])
      is_pledged = replies[0].status() == 200
      expect is_pledged != (replies[1].status() == 200)
      expect days_left(cast.eve) == if is_pledged { 4 } else { 5 }
    })
  })
}

test "the last pledge is saved and queued once, even if the server crashes or its disk fails" {
  set_time_limit(2m)
  play(() => {
    cast = charity()
    completing = pledging(cast.eve, priced(cast, cast.fay, "Map", 5), 5)
    same_call = cast.eve.with_header("idempotency-key", "last-pledge")
    _ = simulate(() => same_call.post_call(completing))
    expect same_call.send(completing) and days_left(cast.eve) == 7
    expect cast.dev.send(Server.schedule.current()).waiting.map(it => it.card.title) == ["Map"]
  })
}

test "of two people who ask for the same name at once, just one gets it" {
  set_time_limit(2m)
  play(() => {
    cast = charity()
    simulate(only: [], () => {
      replies = at_once([
        cast.fay.new_call(Server.account.rename(Edit.of("Fay", "Sam"))),
        cast.eve.new_call(Server.account.rename(Edit.of("Eve", "Sam"))),
      ])

      expect replies.map(reply => reply.status()).sorted() == [200, 400]
      expect cast.lead.send(Server.people.list()).count(person => person.name == "Sam") == 1
    })
  })
}

test "an invitation that's sent just as its sender is removed doesn't outlast them" {
  set_time_limit(2m)
  play(() => {
    ((bo, bo_id), first) = (invited("Bo", :lead), signed_in("admin"))
    inviting = Server.people.invite(Position { role: :lead }, "Spare", "spare@example.com")
    removing = each(
      Server.people.set_disabled(bo_id, true),
      appointing(bo_id, Position { role: :lead }, Position { role: :developer }),
    )
    simulate(only: [], () => {
      replies = at_once([bo.new_call(inviting), first.new_call(removing)])
      expect replies[1].status() == 200 and first.send(Server.people.list()).size == 2
    })
  })
}

test "one that's accepted just then either stays, or is reported as withdrawn" {
  set_time_limit(2m)
  play(() => {
    ((bo, bo_id), first) = (invited("Bo", :lead), signed_in("admin"))
    code = send_invitation(bo, "Cy", Position { role: :head })
    simulate(only: [], () => {
      replies = at_once([
        anonymous().new_call(Server.reset.set_password(code, "a-password")),
        first.new_call(Server.people.set_disabled(bo_id, true)),
      ])
      is_in = replies[0].status() == 200
      expect replies[1].status() == 200 and replies[1].contains("cy@example.com") != is_in
      expect first.send(Server.people.list()).any(it => it.name == "Cy") == is_in
    })
  })
}
