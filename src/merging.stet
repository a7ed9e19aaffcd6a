// Merging a duplicate into the request that's kept. That moves no days, since they're each
// department's to give.
import calls { Seen }
import server/backend { Tx }
import ./access
import ./board { Share }
import ./history
import ./records { Request }
import ./requests { Brief }
import ./state { State }

// What a developer goes by in merging.
pub data Pair { duplicate: Side, kept: Side }
pub data Side { brief: Brief, shares: List<Share> }

fn side(db: State, id: Str, request: Request) -> Side {
  Side { brief: Brief(id, request), shares: board.shares_in(db, [id]) }
}

export mutation merge(edit db: State, edit tx: Tx, seen: Seen<Pair>) {
  (id, kept_id) = (seen.value.duplicate.brief.id, seen.value.kept.brief.id)
  duplicate = access.request(db, tx, id, :merge)
  kept = access.find_request(db, kept_id)
  if id == kept_id { fail calls.invalid("A request can't be merged into itself.") }
  if kept.stage is not :open {
    fail calls.forbidden("It can only be merged into a request that's open for pledges.")
  }

  seen.check_unchanged(
    Pair { duplicate: side(db, id, duplicate), kept: side(db, kept_id, kept) },
    message: "One of these requests has changed. Check them, and try again.",
  )

  db.requests.put(id, Request { ..duplicate, stage: :merged, since: tx.now })
  for earlier_id in db.duplicates_of(id) { db.merges.put(earlier_id, kept_id) }
  db.merges.insert(id, kept_id)
  history.record(edit db, edit tx, id, :merged_into(kept_id))
  history.record(edit db, edit tx, kept_id, :merged_from(id))
}
