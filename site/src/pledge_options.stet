// What a head can do with each of her department's pledges. Each screen that prompts her asks here.
import ../../src/ledger { Entry }

// The server sends a move with just those that she may move.
pub fn is_movable(entry: Entry) -> Bool { entry.move is not none }

// Whether all that she can do with a pledge is to withdraw it.
pub fn is_stranded(entry: Entry) -> Bool {
  entry.stage is :closed | :merged and not is_movable(entry)
}

// Withdrawing a lapsed pledge gains her nothing, and its days would count if the request reopened.
pub fn is_worth_withdrawing(entry: Entry) -> Bool {
  is_stranded(entry) and not entry.stake.has_lapsed
}

// The days in those of these pledges that she could move to a request, even if fewer would fit.
pub fn days_movable_to(request_id: Str, entries: [Entry]) -> Int {
  entries.filter(it => it.move?.kept.id == request_id).sum(it => it.stake.days)
}
