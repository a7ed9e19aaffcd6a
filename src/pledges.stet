// Pledging a department's days to a request.
must only panic explicitly

import calls { Seen }
import server/backend { Tx }
import ../share/days { in_days, Price }
import ../share/quarters { Quarter }
import ./access
import ./history
import ./queue
import ./records { Budget, Pledge }
import ./rules
import ./state { State }

// What a head goes by in pledging. It leaves out what others have pledged, so that two pledges
// which both fit are both accepted.
pub data Offer { request_id: Text, price: Int?, quarter: Quarter }

// Returns whether this pledge was the one that made the request fully backed.
// allow(mass-assignment): The quarter that the page sends is only compared.
export mutation pledge(edit db: State, edit tx: Tx, seen: Seen<Offer>, days: Price) -> Bool {
  id = seen.value.request_id
  price = access.request(db, tx, id, :pledge).price
  seen.check_unchanged(
    Offer { request_id: id, price, quarter: Quarter.at(tx.now) },
    message: "The price or the quarter has changed since you looked. Check it, and pledge again.",
  )

  add(edit db, edit tx, id, days)
  access.find_request(db, id).place is not none
}

fn add(edit db: State, edit tx: Tx, request_id: Str, days: Price) {
  // The rules would all hold if every pledge were refused, so this says exactly when one is taken.
  claim succeeds
    == fits(old db, rules.headed_by(old db, old tx), request_id, days, Quarter.at(old tx.now))
  claim if succeeds {
    pledged_to(db, request_id) == pledged_to(old db, request_id) + days
  }

  request = access.request(db, tx, request_id, :pledge)
  (department_id, quarter) = (access.own_department(db, tx), Quarter.at(tx.now))
  budget = db.budget(department_id, quarter)
  price = request.price else panic("an open request has a price")
  if days > request.gap() {
    fail calls.invalid("It only needs {in_days(request.gap())} more.", field: "days")
  }

  if days > budget.left() {
    fail calls.invalid(
      "Your department has {in_days(budget.left())} left this quarter.",
      field: "days",
    )
  }

  made = Pledge { request_id, department_id, quarter, days, author_id: tx.user_id, made_at: tx.now }
  db.pledges.insert(tx.new_id(), made)
  db.budgets.put((department_id, quarter), Budget { ..budget, pledged: budget.pledged + days })
  history.record(edit db, edit tx, request_id, :pledged(days))
  queue.save_backing(edit db, edit tx, request_id, request, price, request.pledged + days)
}

spec fn fits(db: State, headed: Text?, request_id: Str, days: Int, quarter: Quarter) -> Bool {
  department_id = headed else return false
  request = db.requests.row(request_id) else return false
  budget = db.budget(department_id, quarter)
  request.stage is :open
    and request.pledged + days <= (request.price else 0)
    and budget.pledged + days <= budget.allowance
}

spec fn pledged_to(db: State, request_id: Str) -> Int {
  db.requests.row(request_id)?.pledged else 0
}
