// Merging a duplicate into the request that's kept. That moves no days, since they're each
// department's to give.
import calls { Seen }
import server/backend { Tx }
import ../share/quarters { Quarter }
import ./access
import ./board { Share }
import ./history
import ./records { Request }
import ./requests { Brief }
import ./rules
import ./state { State }

// What a developer goes by in merging.
pub data Pair { duplicate: Side, kept: Side }
pub data Side { brief: Brief, shares: List<Share> }

fn side(db: State, id: Str, request: Request) -> Side {
  Side { brief: Brief(id, request), shares: board.shares_in(db, [id]) }
}

export mutation merge(edit db: State, edit tx: Tx, seen: Seen<Pair>) {
  spec from = seen.value.duplicate.brief.id
  spec into = seen.value.kept.brief.id

  claim succeeds == may_merge(old db, old tx, seen.value)
  claim if succeeds { db.requests.row(from)?.stage == :merged }
  claim db.requests.differs_only_at((old db).requests, from)

  // It takes its own duplicates along, and no others.
  claim every other: Text {
    was = (old db).merges.row(other)
    if succeeds {
      db.merges.row(other) == if other == from or was == from { some(into) } else { was }
    }
  }

  // It costs nobody a day, and gives none of theirs to anything.
  claim identical(db.pledges, (old db).pledges)
  claim every at: (Text, Quarter) { db.budget(at.0, at.1) == (old db).budget(at.0, at.1) }

  (id, kept_id) = (seen.value.duplicate.brief.id, seen.value.kept.brief.id)
  duplicate = access.request(db, tx, id, :merge)
  kept = access.find_request(db, kept_id)
  if id == kept_id { fail calls.invalid("A request can't be merged into itself.") }
  if kept.stage is not :open {
    fail calls.forbidden("It can only be merged into a request that's open for pledges.")
  }

  seen.check_unchanged(
    Pair { duplicate: side(db, id, duplicate), kept: side(db, kept_id, kept) },
    message: "One of these requests has changed. Check them, and try again.",
  )

  db.requests.put(id, Request { ..duplicate, stage: :merged, since: tx.now })
  earlier_ids = db.duplicates_of(id)
  for done, earlier_id in earlier_ids {
    invariant every other: Text {
      db.merges.row(other)
        == if earlier_ids[..done].has(other) { some(kept_id) } else { (old db).merges.row(other) }
    }

    db.merges.put(earlier_id, kept_id)
  }

  db.merges.insert(id, kept_id)
  history.record(edit db, edit tx, id, :merged_into(kept_id))
  history.record(edit db, edit tx, kept_id, :merged_from(id))
}

spec fn may_merge(db: State, tx: Tx, pair: Pair) -> Bool {
  (id, kept_id) = (pair.duplicate.brief.id, pair.kept.brief.id)
  duplicate = db.requests.row(id) else return false
  kept = db.requests.row(kept_id) else return false
  rules.is_web_team(tx)
    and id != kept_id
    and duplicate.stage is :unpriced | :open | :closed
    and kept.stage is :open
    and pair.duplicate == side(db, id, duplicate)
    and pair.kept == side(db, kept_id, kept)
    and rules.is_under_limit(db, tx)
}
