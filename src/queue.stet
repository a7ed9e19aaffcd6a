// The build queue: joining it, starting what's at its front, and shipping that.
must only panic explicitly

import server/backend { Tx }
import ../share/days { Days, Price }
import ./access
import ./history
import ./records { Request }
import ./rules
import ./state { State }

// Saves a request's new price or total. If the two now meet, it takes the next place in the queue.
pub fn save_backing(
  edit db: State,
  edit tx: Tx,
  id: Str,
  request: Request,
  price: Price,
  pledged: Days,
) {
  require pledged <= price and request.place is none

  if pledged < price {
    since = if request.stage is :open { request.since } else { tx.now }
    db.requests.put(id, Request { ..request, price, pledged, stage: :open, since })
    return
  }

  db.backed_count += 1
  db.requests.put(id, Request {
    ..request,
    price,
    pledged,
    stage: :queued,
    since: tx.now,
    place: db.backed_count,
  })

  history.record(edit db, edit tx, id, :backed)
}

// A backed request's wording and price are final, so these two need no record of what was seen.
export mutation start(edit db: State, edit tx: Tx, id: Text) {
  claim succeeds == (rules.is_web_team(old tx) and is_at_front(old db, id))
  claim if succeeds { db.requests.row(id)?.stage == :building }
  claim if succeeds { db.requests.differs_only_at((old db).requests, id) }

  request = access.request(db, tx, id, :start)
  db.requests.put(id, Request { ..request, stage: :building, since: tx.now })
  history.record(edit db, edit tx, id, :started)
}

export mutation ship(edit db: State, edit tx: Tx, id: Text) {
  claim succeeds == (rules.is_web_team(old tx) and (old db).requests.row(id)?.stage == :building)
  claim if succeeds { db.requests.row(id)?.stage == :shipped }
  claim if succeeds { db.requests.differs_only_at((old db).requests, id) }

  request = access.request(db, tx, id, :ship)
  db.requests.put(id, Request { ..request, stage: :shipped, since: tx.now })
  history.record(edit db, edit tx, id, :shipped)
}

spec fn is_at_front(db: State, id: Str) -> Bool {
  request = db.requests.row(id) else return false
  request.stage is :queued and every other_id: Text {
    if db.requests.row(other_id) is some(other) { not other.is_ahead_of(request) }
  }
}
