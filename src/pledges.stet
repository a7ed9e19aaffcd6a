// Pledging a department's days to a request.
must only panic explicitly

import calls { Seen }
import server/backend { Tx }
import ../share/days { in_days, Price }
import ../share/quarters { Quarter }
import ./access
import ./history
import ./queue
import ./records { Budget, Pledge }
import ./rules
import ./state { State }

// What a head goes by in pledging. It leaves out what others have pledged, so that two pledges
// which both fit are both accepted.
pub data Offer { request_id: Text, price: Int?, department_id: Text, quarter: Quarter }

// Returns whether this pledge was the one that made the request fully backed. `must_complete` says
// that she confirmed it as that one.
// allow(mass-assignment): The department and quarter that the page sends are only compared.
export mutation pledge(
  edit db: State,
  edit tx: Tx,
  seen: Seen<Offer>,
  days: Price,
  must_complete: Bool,
) -> Bool {
  spec id = seen.value.request_id

  // The rules would all hold if every pledge were refused, so this says exactly when one is taken.
  spec is_enough = pledged_to(old db, id) + days == (old db).requests.row(id)?.price
  claim succeeds
    == (is_current(old db, old tx, seen.value)
      and fits(old db, old tx, id, days)
      and (is_enough or not must_complete))
  claim if succeeds { pledged_to(db, id) == pledged_to(old db, id) + days }
  claim if succeeds { db.requests.differs_only_at((old db).requests, id) }
  claim if succeeds { db.requests.row(id)?.stage is some(:open | :queued) }
  claim if succeeds { result == (db.requests.row(id)?.stage == :queued) }

  // She never pays for a completion that she doesn't get.
  claim if must_complete and succeeds { db.requests.row(id)?.stage == :queued }

  // It costs just those days, from the allowance that her screen showed, and no other.
  spec shown = (seen.value.department_id, seen.value.quarter)
  claim if succeeds {
    db.budget(shown.0, shown.1).left() == (old db).budget(shown.0, shown.1).left() - days
  }

  claim if succeeds { db.budgets.differs_only_at((old db).budgets, shown) }

  request_id = seen.value.request_id
  request = access.request(db, tx, request_id, :pledge)
  (department_id, quarter) = (access.own_department(db, tx), Quarter.at(tx.now))
  seen.check_unchanged(
    Offer { request_id, price: request.price, department_id, quarter },
    message: "The price, your department or the quarter has changed. Check it, and pledge again.",
  )

  budget = db.budget(department_id, quarter)
  price = request.price else panic("an open request has a price")
  if days > request.gap() {
    fail calls.invalid("It only needs {in_days(request.gap())} more.", field: "days")
  }

  if must_complete and days < request.gap() {
    fail calls.invalid(
      "It now needs {in_days(request.gap())}, so your pledge wasn't made.",
      field: "days",
    )
  }

  if days > budget.left() {
    fail calls.invalid(
      "Your department has {in_days(budget.left())} left this quarter.",
      field: "days",
    )
  }

  made = Pledge { request_id, department_id, quarter, days, author_id: tx.user_id, made_at: tx.now }
  db.pledges.insert(tx.new_id(), made)
  db.budgets.put((department_id, quarter), Budget { ..budget, pledged: budget.pledged + days })
  history.record(edit db, edit tx, request_id, :pledged(days))
  queue.save_backing(edit db, edit tx, request_id, request, price, request.pledged + days)
  access.find_request(db, request_id).place is not none
}

spec fn is_current(db: State, tx: Tx, offer: Offer) -> Bool {
  offer.price == db.requests.row(offer.request_id)?.price
    and offer.department_id == rules.headed_by(db, tx)
    and offer.quarter == Quarter.at(tx.now)
}

spec fn fits(db: State, tx: Tx, request_id: Str, days: Int) -> Bool {
  department_id = rules.headed_by(db, tx) else return false
  request = db.requests.row(request_id) else return false
  budget = db.budget(department_id, Quarter.at(tx.now))
  request.stage is :open
    and request.pledged + days <= (request.price else 0)
    and budget.pledged + days <= budget.allowance
    and rules.is_under_limit(db, tx)
}

spec fn pledged_to(db: State, request_id: Str) -> Int {
  db.requests.row(request_id)?.pledged else 0
}
