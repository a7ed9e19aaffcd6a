// Abandoning a fully backed request that has proved impossible. Its pledges are final, so its
// backers get their days back as extra allowance.
import calls { Seen }
import server/backend { Tx }
import ../share/days { most_days }
import ../share/quarters { Quarter }
import ./access
import ./history
import ./records { Budget, Comment, pledged_by, Refund, Request }
import ./rules
import ./state { State }

pub data Payback { key department_id: Text, days: Int }

// What a lead goes by in abandoning a request.
pub data Plan { request_id: Text, quarter: Quarter, paybacks: List<Payback> }

pub fn Plan.new(db: State, request_id: Str, quarter: Quarter) -> Plan {
  backers = db.departments.all().keys().filter(id => pledged_by(db.pledges, id, request_id) > 0)
  paybacks =
    backers.map(id => Payback { department_id: id, days: days_back(db, id, request_id, quarter) })
  Plan { request_id, quarter, paybacks }
}

fn days_back(db: State, department_id: Str, request_id: Str, quarter: Quarter) -> Int {
  room = most_days - db.budget(department_id, quarter).allowance
  min(pledged_by(db.pledges, department_id, request_id), room)
}

// allow(mass-assignment): The quarter and the days that the page sends are only compared.
export mutation abandon(edit db: State, edit tx: Tx, seen: Seen<Plan>, reason: Comment) {
  (request_id, quarter) = (seen.value.request_id, Quarter.at(tx.now))
  request = access.request(db, tx, request_id, :abandon)
  seen.check_unchanged(
    Plan(db, request_id, quarter),
    message: "The quarter or the days to give back have changed. Check them, and try again.",
  )

  give_back(edit db, request_id, quarter)
  db.requests.put(request_id, Request { ..request, stage: :abandoned, since: tx.now })
  history.record(edit db, edit tx, request_id, :abandoned(reason))
}

fn give_back(edit db: State, request_id: Str, quarter: Quarter) {
  for id in db.departments.all().keys() {
    // Every pledge stays charged to its own quarter.
    invariant every at: (Text, Quarter) {
      (db.budgets.row(at)?.pledged else 0) == ((old db).budgets.row(at)?.pledged else 0)
    }

    if pledged_by(db.pledges, id, request_id) > 0 {
      (budget, days) = (db.budget(id, quarter), days_back(db, id, request_id, quarter))
      db.budgets.put((id, quarter), Budget { ..budget, allowance: budget.allowance + days })
      db.refunds.insert((id, request_id), Refund { quarter, days })
    }
  }
}
