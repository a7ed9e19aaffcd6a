// The developers' prices.
must only panic explicitly

import calls { Seen }
import server/backend { Tx }
import ../share/days { in_days, Price }
import ./access
import ./history
import ./queue
import ./requests { Brief }
import ./rules
import ./state { State }

// `seen` keeps a developer from pricing a wording that they haven't read, or from replacing a
// colleague's price unawares.
export mutation set_price(edit db: State, edit tx: Tx, seen: Seen<Brief>, price: Price) {
  claim succeeds == may_price(old db, old tx, seen.value, price)
  claim if succeeds { db.requests.row(seen.value.id)?.price == price }
  claim if succeeds {
    db.requests.row(seen.value.id)?.stage is some(:open | :queued)
  }

  claim if succeeds {
    db.requests.differs_only_at((old db).requests, seen.value.id)
  }

  id = seen.value.id
  request = access.request(db, tx, id, :price)
  seen.check_unchanged(Brief(id, request))
  if price < request.pledged {
    fail calls.invalid(
      "It can't cost less than the {in_days(request.pledged)} already pledged.",
      field: "price",
    )
  }

  history.record(edit db, edit tx, id, :priced(price))
  queue.save_backing(edit db, edit tx, id, request, price, request.pledged)
}

spec fn may_price(db: State, tx: Tx, brief: Brief, price: Int) -> Bool {
  request = db.requests.row(brief.id) else return false
  rules.is_web_team(tx)
    and brief.describes(request)
    and request.stage is :unpriced | :open
    and price >= request.pledged
    and rules.is_under_limit(db, tx)
}
