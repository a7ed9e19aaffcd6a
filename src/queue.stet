// The build queue: joining it, starting what's at its front, and shipping that or putting it back.
must only panic explicitly

import server/backend { Tx }
import ../share/days { Days, Price }
import ./access
import ./history
import ./records { Request }
import ./rules
import ./state { State }

// Saves a request's new price or total. If the two now meet, it takes the next place in the queue.
pub fn save_backing(
  edit db: State,
  edit tx: Tx,
  id: Str,
  request: Request,
  price: Price,
  pledged: Days,
) {
  require pledged <= price and request.place is none

  if pledged < price {
    since = if request.stage is :open { request.since } else { tx.now }
    db.requests.put(id, Request { ..request, price, pledged, stage: :open, since })
    return
  }

  db.backed_count += 1
  db.requests.put(id, Request {
    ..request,
    price,
    pledged,
    stage: :queued,
    since: tx.now,
    place: db.backed_count,
  })

  history.record(edit db, edit tx, id, :backed)
}

// A backed request's wording and price are final, so these three need no record of what was seen.
export mutation start(edit db: State, edit tx: Tx, id: Text) {
  claim succeeds == (rules.is_web_team(old tx) and is_at_front(old db, id))
  claim if succeeds { db.requests.row(id)?.stage == :building }
  claim if succeeds { db.requests.differs_only_at((old db).requests, id) }

  request = access.request(db, tx, id, :start)
  db.requests.put(id, Request { ..request, stage: :building, since: tx.now })
  history.record(edit db, edit tx, id, :started)
}

export mutation ship(edit db: State, edit tx: Tx, id: Text) {
  claim succeeds == (rules.is_web_team(old tx) and (old db).requests.row(id)?.stage == :building)
  claim if succeeds { db.requests.row(id)?.stage == :shipped }
  claim if succeeds { db.requests.differs_only_at((old db).requests, id) }

  request = access.request(db, tx, id, :ship)
  db.requests.put(id, Request { ..request, stage: :shipped, since: tx.now })
  history.record(edit db, edit tx, id, :shipped)
}

// It still has its place, and was started in turn. So it's ahead of every waiting request, apart
// from any that was fully backed before it and has been put back too.
export mutation put_back(edit db: State, edit tx: Tx, id: Text) {
  claim succeeds
    == (rules.is_web_team(old tx)
      and (old db).requests.row(id)?.stage == :building
      and rules.is_under_limit(old db, old tx))
  claim if succeeds { db.requests.row(id)?.stage == :queued }
  claim if succeeds { db.requests.differs_only_at((old db).requests, id) }
  claim if succeeds {
    db.requests.row(id) is some(saved) and was_backed_at(old db, id, saved.since)
  }

  // Its backers don't lose their turn, and don't take that of anyone who was there before them.
  claim every other_id: Text {
    if succeeds
        and db.requests.row(id) is some(saved)
        and db.requests.row(other_id) is some(other) {
      other.is_ahead_of(saved)
        == ((old db).requests.row(id) is some(was) and other.is_ahead_of(was))
    }
  }

  request = access.request(db, tx, id, :put_back)
  db.requests.put(id, Request { ..request, stage: :queued, since: backed_at(db, id) })
  history.record(edit db, edit tx, id, :put_back)
}

// Once a request has been started, only its history says when it was fully backed.
fn backed_at(db: State, id: Str) -> Moment {
  claim was_backed_at(db, id, result)

  events = db.events.all_with_key(it => it.request, id).values()
  events.first_where(it => it.what is :backed)?.at else panic("joining the queue is recorded")
}

spec fn was_backed_at(db: State, id: Str, at: Moment) -> Bool {
  any event_id: Text {
    db.events.row(event_id) is some(event)
      and event.request_id == id
      and event.what is :backed
      and event.at == at
  }
}

spec fn is_at_front(db: State, id: Str) -> Bool {
  request = db.requests.row(id) else return false
  request.stage is :queued and every other_id: Text {
    if db.requests.row(other_id) is some(other) { not other.is_ahead_of(request) }
  }
}
