// Closing a request that won't be built, and reopening it. Neither touches its pledges, since only
// their departments may withdraw those.
must only panic explicitly

import calls { Seen }
import server/backend { Tx }
import ./access
import ./history
import ./records { Comment, Request, Stage }
import ./requests { Brief }
import ./state { State }

export mutation close(edit db: State, edit tx: Tx, seen: Seen<Brief>, reason: Comment) {
  id = seen.value.id
  request = access.request(db, tx, id, :close)
  seen.check_unchanged(Brief(id, request))
  db.requests.put(id, Request { ..request, stage: :closed, since: tx.now })
  history.record(edit db, edit tx, id, :closed(reason))
}

export mutation reopen(edit db: State, edit tx: Tx, id: Text) {
  request = access.request(db, tx, id, :reopen)
  stage: Stage = if request.price is none { :unpriced } else { :open }
  db.requests.put(id, Request { ..request, stage, since: tx.now })
  history.record(edit db, edit tx, id, :reopened)
}
