// Abandoning a fully backed request that has proved impossible. Its pledges are final, so its
// backers get their days back as extra allowance.
import calls { Seen }
import server/backend { Tx }
import ../share/days { most_days }
import ../share/quarters { Quarter }
import ./access
import ./history
import ./records { Budget, Comment, pledged_by, Refund, Request }
import ./rules
import ./state { State }

pub data Payback { key department_id: Text, days: Int }

// What a lead goes by in abandoning a request.
pub data Plan { request_id: Text, quarter: Quarter, paybacks: List<Payback> }

pub fn Plan.new(db: State, request_id: Str, quarter: Quarter) -> Plan {
  backers = db.departments.all().keys().filter(id => pledged_by(db.pledges, id, request_id) > 0)
  paybacks =
    backers.map(id => Payback { department_id: id, days: days_back(db, id, request_id, quarter) })
  Plan { request_id, quarter, paybacks }
}

fn days_back(db: State, department_id: Str, request_id: Str, quarter: Quarter) -> Int {
  room = most_days - db.budget(department_id, quarter).allowance
  min(pledged_by(db.pledges, department_id, request_id), room)
}

// allow(mass-assignment): The quarter and the days that the page sends are only compared.
export mutation abandon(edit db: State, edit tx: Tx, seen: Seen<Plan>, reason: Comment) {
  spec id = seen.value.request_id
  spec this_quarter = Quarter.at((old tx).now)

  claim succeeds
    == (rules.is_lead(old tx)
      and (old db).requests.row(id)?.stage is some(:queued | :building)
      and seen.value == Plan(old db, id, this_quarter))
  claim if succeeds { db.requests.row(id)?.stage == :abandoned }
  claim db.requests.differs_only_at((old db).requests, id)
  claim identical(db.pledges, (old db).pledges) and identical(db.departments, (old db).departments)

  // Each department's allowance for this quarter rises by all that it pledged, stopping at 999.
  claim every department_id: Text {
    if succeeds and db.departments.row(department_id) is not none {
      db.budget(department_id, this_quarter).allowance == min(
        (old db).budget(department_id, this_quarter).allowance
          + pledged_by(db.pledges, department_id, id),
        999,
      )
    }
  }

  // Each figure that the lead was shown comes true.
  claim every shown in seen.value.paybacks {
    if succeeds {
      db.budget(shown.department_id, this_quarter).allowance
        == (old db).budget(shown.department_id, this_quarter).allowance + shown.days
    }
  }

  // Nobody loses a day, or gains one that they hadn't pledged, and no other quarter is touched.
  claim every at: (Text, Quarter) {
    0
      <= db.budget(at.0, at.1).left() - (old db).budget(at.0, at.1).left()
      <= if at.1 == this_quarter { pledged_by(db.pledges, at.0, id) } else { 0 }
  }

  (request_id, quarter) = (seen.value.request_id, Quarter.at(tx.now))
  request = access.request(db, tx, request_id, :abandon)
  seen.check_unchanged(
    Plan(db, request_id, quarter),
    message: "The quarter or the days to give back have changed. Check them, and try again.",
  )

  give_back(edit db, request_id, quarter)
  db.requests.put(request_id, Request { ..request, stage: :abandoned, since: tx.now })
  history.record(edit db, edit tx, request_id, :abandoned(reason))
}

fn give_back(edit db: State, request_id: Str, quarter: Quarter) {
  ids = db.departments.all().keys()
  for done, id in ids {
    // Every pledge stays charged to its own quarter.
    invariant every at: (Text, Quarter) {
      (db.budgets.row(at)?.pledged else 0) == ((old db).budgets.row(at)?.pledged else 0)
    }

    // Only the backers that have been reached have changed, and each by just its refund.
    invariant every at: (Text, Quarter) {
      if at.1 == quarter
          and ids[..done].has(at.0)
          and pledged_by(db.pledges, at.0, request_id) > 0 {
        db.budgets.row(at)?.allowance
          == (old db).budget(at.0, quarter).allowance + days_back(old db, at.0, request_id, quarter)
      } else {
        db.budgets.row(at) == (old db).budgets.row(at)
      }
    }

    invariant every at: (Text, Text) {
      if at.1 == request_id and ids[..done].has(at.0) and pledged_by(db.pledges, at.0, at.1) > 0 {
        (old db).refunds.row(at) is none
          and db.refunds.row(at) is some(refund)
          and refund.quarter == quarter
          and refund.days == days_back(old db, at.0, request_id, quarter)
      } else {
        db.refunds.row(at) == (old db).refunds.row(at)
      }
    }

    if pledged_by(db.pledges, id, request_id) > 0 {
      (budget, days) = (db.budget(id, quarter), days_back(db, id, request_id, quarter))
      db.budgets.put((id, quarter), Budget { ..budget, allowance: budget.allowance + days })
      db.refunds.insert((id, request_id), Refund { quarter, days })
    }
  }
}
