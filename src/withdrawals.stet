// Withdrawing a pledge.
must only panic explicitly

import calls { Seen }
import server/backend { Tx }
import ../share/quarters { Quarter }
import ./access
import ./history
import ./ledger { Stake }
import ./records { Budget, Request, total_without }
import ./rules
import ./state { State }

// The days go back to the quarter that they came from, even if that's over.
export mutation withdraw(edit db: State, edit tx: Tx, seen: Seen<Stake>) {
  claim succeeds == may_withdraw(old db, old tx, seen.value)
  claim if succeeds {
    db.pledges.row(seen.value.id) is none
      and db.pledges.differs_only_at((old db).pledges, seen.value.id)
  }

  // It closes nothing, and so can't keep anyone else from pledging.
  claim every other: Text {
    db.requests.row(other)?.stage == (old db).requests.row(other)?.stage
  }

  id = seen.value.id
  pledge = access.find_pledge(db, id)
  request = access.request_of(db, tx, pledge, :withdraw)
  seen.check_unchanged(
    Stake(id, pledge, tx.now),
    message: "That pledge's quarter has just ended, so you couldn't use its days again.",
  )

  budget = db.budget(pledge.department_id, pledge.quarter)
  history.record(edit db, edit tx, pledge.request_id, :withdrew(pledge.days))
  db.pledges.remove(id)
  db.requests.put(pledge.request_id, Request {
    ..request,
    pledged: total_without(request.pledged, pledge.days),
  })

  db.budgets.put((pledge.department_id, pledge.quarter), Budget {
    ..budget,
    pledged: total_without(budget.pledged, pledge.days),
  })
}

// A department can always withdraw its pledge from an up-to-date screen, until the request is fully
// backed.
spec fn may_withdraw(db: State, tx: Tx, stake: Stake) -> Bool {
  made = db.pledges.row(stake.id) else return false
  request = db.requests.row(made.request_id) else return false
  is_current = stake.days == made.days and stake.has_lapsed == (made.quarter != Quarter.at(tx.now))
  is_current and made.department_id == rules.headed_by(db, tx) and request.pledged != request.price
}
