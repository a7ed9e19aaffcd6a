// Moving a pledge from a duplicate to its kept request. Its days stay charged to their own quarter.
must only panic explicitly

import calls { Seen }
import fields
import server/backend { Tx }
import ../share/days { in_days, Price }
import ../share/direction { quoted }
import ../share/quarters { Quarter }
import ./access
import ./board { Link }
import ./history
import ./queue
import ./records { Pledge, Request, total_without }
import ./rules
import ./state { State }

// What a head confirms. `price` is the kept request's, and `days` is how many will move to it.
pub data Move { pledge_id: Text, kept: Link, price: Price, days: Price, completes: Bool }

pub Move is fields.Fields

// This is for a pledge that `access.pledge_refusal` lets her move.
pub fn Move.new(pledge_id: Str, pledge: Pledge, kept_id: Str, kept: Request) -> Move {
  // The kept request has room for the days that move.
  claim kept.place is none and kept.pledged + result.days <= result.price

  price = kept.price else panic("an open request has a price")
  days = Price.of(min(pledge.days, kept.gap())) else panic("an open request needs more days")
  link = Link { id: kept_id, title: kept.title }
  Move { pledge_id, kept: link, price, days, completes: days == kept.gap() }
}

export mutation move(edit db: State, edit tx: Tx, seen: Seen<Move>) {
  claim succeeds == may_move(old db, old tx, seen.value)
  claim if succeeds { comes_true(old db, db, seen.value) }

  // It costs nobody a day, and gains nobody one, in any quarter.
  claim every at: (Text, Quarter) { db.budget(at.0, at.1) == (old db).budget(at.0, at.1) }

  // Sending it again would move nothing more.
  claim if succeeds { not may_move(db, tx, seen.value) }

  id = seen.value.pledge_id
  pledge = access.find_pledge(db, id)
  duplicate = access.request_of(db, tx, pledge, :move)
  (kept_id, kept) = access.find_kept(db, pledge.request_id)
  current = Move(id, pledge, kept_id, kept)
  check_confirmed(seen, current)

  (duplicate_id, days) = (pledge.request_id, current.days)
  moved = Pledge { ..pledge, request_id: kept_id, days, author_id: tx.user_id, made_at: tx.now }
  db.pledges.insert(tx.new_id(), moved)
  if Price.of(pledge.days - days) is some(rest) {
    db.pledges.put(id, Pledge { ..pledge, days: rest })
  } else {
    db.pledges.remove(id)
  }

  db.requests.put(duplicate_id, Request {
    ..duplicate,
    pledged: total_without(duplicate.pledged, days),
  })

  history.record(edit db, edit tx, duplicate_id, :moved_to(kept_id, days))
  history.record(edit db, edit tx, kept_id, :moved_from(duplicate_id, days))
  queue.save_backing(edit db, edit tx, kept_id, kept, current.price, kept.pledged + days)
}

// The claim spares the proofs of `move` from reading how the message is worded.
fn check_confirmed(seen: Seen<Move>, current: Move) {
  claim succeeds == (seen.value == current)

  seen.check_unchanged(current, message: how_it_stands(current))
}

fn how_it_stands(current: Move) -> Text {
  Move { kept, price, days, completes, .. } = current
  outcome = if completes { "and complete it" } else { "without completing it" }
  "Things have changed, so nothing was moved. Now {in_days(days)} would move to {quoted(kept.title)}, which costs {in_days(price)}, {outcome}."
}

// This doesn't ask which quarter it is, or what her department has left.
spec fn may_move(db: State, tx: Tx, confirmed: Move) -> Bool {
  pledge = db.pledges.row(confirmed.pledge_id) else return false
  kept = db.requests.row(confirmed.kept.id) else return false
  needed = confirmed.price - kept.pledged
  pledge.department_id == rules.headed_by(db, tx)
    and db.requests.row(pledge.request_id)?.stage == :merged
    and db.merges.row(pledge.request_id) == confirmed.kept.id
    and kept.stage is :open
    and kept.title == confirmed.kept.title
    and kept.price == confirmed.price
    and confirmed.days == min(pledge.days, needed)
    and confirmed.completes == (pledge.days >= needed)
    and rules.is_under_limit(db, tx)
}

// Whether just those days left the duplicate and reached the kept request, and put it in the queue
// just if she was told that they would.
spec fn comes_true(before: State, after: State, confirmed: Move) -> Bool {
  pledge = before.pledges.row(confirmed.pledge_id) else return false
  every id: Text {
    (was, now) = (before.requests.row(id), after.requests.row(id))
    if id == confirmed.kept.id {
      now?.pledged == (was?.pledged else 0) + confirmed.days
        and now?.price == confirmed.price
        and if confirmed.completes { now?.stage == :queued } else { now?.stage == :open }
    } else if id == pledge.request_id {
      now?.pledged == (was?.pledged else 0) - confirmed.days
    } else {
      now == was
    }
  }
}
