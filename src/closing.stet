// Closing a request that won't be built, and reopening it. Neither touches its pledges, since only
// their departments may withdraw those.
must only panic explicitly

import calls { Seen }
import server/backend { Tx }
import ./access
import ./history
import ./records { Comment, Request, Stage }
import ./requests { Brief }
import ./rules
import ./state { State }

export mutation close(edit db: State, edit tx: Tx, seen: Seen<Brief>, reason: Comment) {
  claim succeeds == may_close(old db, old tx, seen.value)
  claim if succeeds { db.requests.row(seen.value.id)?.stage == :closed }
  claim keeps_the_rest(old db, db, seen.value.id)
  claim identical(db.pledges, (old db).pledges)

  id = seen.value.id
  request = access.request(db, tx, id, :close)
  seen.check_unchanged(Brief(id, request))
  db.requests.put(id, Request { ..request, stage: :closed, since: tx.now })
  history.record(edit db, edit tx, id, :closed(reason))
}

export mutation reopen(edit db: State, edit tx: Tx, id: Text) {
  claim succeeds == may_reopen(old db, old tx, id)
  claim if succeeds { db.requests.row(id)?.stage is some(:unpriced | :open) }
  claim keeps_the_rest(old db, db, id)
  claim identical(db.pledges, (old db).pledges)

  request = access.request(db, tx, id, :reopen)
  stage: Stage = if request.price is none { :unpriced } else { :open }
  db.requests.put(id, Request { ..request, stage, since: tx.now })
  history.record(edit db, edit tx, id, :reopened)
}

// Whether this request has the same price, and every other is just as it was.
spec fn keeps_the_rest(before: State, after: State, id: Str) -> Bool {
  after.requests.row(id)?.price == before.requests.row(id)?.price
    and after.requests.differs_only_at(before.requests, id)
}

spec fn may_close(db: State, tx: Tx, brief: Brief) -> Bool {
  request = db.requests.row(brief.id) else return false
  has_no_other_backer = every id: Text {
    if db.pledges.row(id) is some(pledge) and pledge.request_id == brief.id {
      pledge.department_id == request.department_id
    }
  }

  has_no_duplicate = every id: Text { db.merges.row(id) != brief.id }
  is_hers_alone =
    rules.headed_by(db, tx) == request.department_id and has_no_other_backer and has_no_duplicate
  brief.describes(request)
    and request.stage is :unpriced | :open
    and (rules.is_web_team(tx) or is_hers_alone)
}

spec fn may_reopen(db: State, tx: Tx, id: Str) -> Bool {
  rules.is_web_team(tx) and db.requests.row(id)?.stage == :closed and rules.is_under_limit(db, tx)
}
