// Moving a pledge from a duplicate to its kept request. Its days stay charged to their own quarter.
must only panic explicitly

import calls { Seen }
import fields
import server/backend { Tx }
import ../share/days { in_days, Price }
import ./access
import ./board { Link }
import ./history
import ./queue
import ./records { Pledge, Request }
import ./state { State }
import ./withdrawals { less }

// What a head confirms. `price` is the kept request's, and `days` is how many will move to it.
pub data Move { pledge_id: Text, kept: Link, price: Price, days: Price, completes: Bool }

pub Move is fields.Fields

// This is for a pledge that `access.move_refusal` has passed.
pub fn Move.new(db: State, pledge_id: Str, pledge: Pledge) -> Move {
  kept_id = db.merges.get(pledge.request_id) else panic("it's on a duplicate")
  kept = db.requests.get(kept_id) else panic("a request is never deleted")
  price = kept.price else panic("an open request has a price")
  days = Price.of(min(pledge.days, kept.gap())) else panic("an open request needs more days")
  Move {
    pledge_id,
    kept: Link { id: kept_id, title: kept.title },
    price,
    days,
    completes: days == kept.gap(),
  }
}

export mutation move(edit db: State, edit tx: Tx, seen: Seen<Move>) {
  id = seen.value.pledge_id
  pledge = access.pledge_to_move(db, tx, id)
  current = Move(db, id, pledge)
  seen.check_unchanged(current, message: how_it_stands(current))

  (duplicate_id, kept_id, days) = (pledge.request_id, current.kept.id, current.days)
  (duplicate, kept) = (access.find_request(db, duplicate_id), access.find_request(db, kept_id))
  if Price.of(pledge.days - days) is some(rest) {
    db.pledges.put(id, Pledge { ..pledge, days: rest })
  } else {
    db.pledges.remove(id)
  }

  moved = Pledge { ..pledge, request_id: kept_id, days, author_id: tx.user_id, made_at: tx.now }
  db.pledges.insert(tx.new_id(), moved)
  db.requests.put(duplicate_id, Request { ..duplicate, pledged: less(duplicate.pledged, days) })
  history.record(edit db, edit tx, duplicate_id, :moved_to(kept_id, days))
  history.record(edit db, edit tx, kept_id, :moved_from(duplicate_id, days))
  queue.save_backing(edit db, edit tx, kept_id, kept, current.price, kept.pledged + days)
}

fn how_it_stands(current: Move) -> Text {
  Move { kept, price, days, completes, .. } = current
  outcome = if completes { "and complete it" } else { "without completing it" }
  "Things have changed, so nothing was moved. Now {in_days(days)} would move to “{kept.title}”, which costs {in_days(price)}, {outcome}."
}
