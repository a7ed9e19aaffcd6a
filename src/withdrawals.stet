// Withdrawing a pledge.
must only panic explicitly

import calls { Seen }
import server/backend { Tx }
import ../share/days { Days }
import ./access
import ./history
import ./ledger { Stake }
import ./records { Budget, Request }
import ./rules
import ./state { State }

export mutation withdraw(edit db: State, edit tx: Tx, seen: Seen<Stake>) {
  id = seen.value.id
  seen.check_unchanged(
    Stake(id, access.pledge_to_withdraw(db, tx, id), tx.now),
    message: "That pledge's quarter has just ended, so you couldn't use its days again.",
  )

  remove(edit db, edit tx, id)
}

// The days go back to the quarter that they came from, even if that's over.
fn remove(edit db: State, edit tx: Tx, id: Str) {
  // A department can always withdraw its pledge, until the request is fully backed.
  claim succeeds
    == ((old db).pledges.row(id) is some(made)
      and made.department_id == rules.headed_by(old db, old tx)
      and (old db).requests.row(made.request_id) is some(backed)
      and backed.pledged != backed.price)
  claim if succeeds {
    db.pledges.row(id) is none and db.pledges.differs_only_at((old db).pledges, id)
  }

  pledge = access.pledge_to_withdraw(db, tx, id)
  request = access.find_request(db, pledge.request_id)
  budget = db.budget(pledge.department_id, pledge.quarter)
  history.record(edit db, edit tx, pledge.request_id, :withdrew(pledge.days))
  db.pledges.remove(id)
  db.requests.put(pledge.request_id, Request {
    ..request,
    pledged: less(request.pledged, pledge.days),
  })

  db.budgets.put((pledge.department_id, pledge.quarter), Budget {
    ..budget,
    pledged: less(budget.pledged, pledge.days),
  })
}

fn less(total: Days, days: Days) -> Days {
  Days.of(total - days) else panic("a total includes each of its pledges")
}
