// The tests that `State.rules` makes of each row that a change touches. A row is none before it's
// added, and after it's removed. They don't call access.stet, so that a slip there can't loosen
// them.
import server/saved_state { Tx }
import ../share/quarters { Quarter }
import ./records { Pledge, Request }
import ./roles { Role }
import ./state { State }

// The department that the person who makes a change is the head of.
pub fn headed_by(before: State, tx: Tx) -> Text? {
  if tx.role >= Role.developer.rank() { none } else { before.heads.get(tx.user_id) }
}

pub fn wording_is_own(earlier: Request?, later: Request?, headed: Text?) -> Bool {
  now = later else return false
  was = earlier else return now.department_id == headed
  is_same = now.title == was.title and now.need == was.need
  now.department_id == was.department_id
    and (is_same or (now.department_id == headed and was.price is none))
}

// A pledge is made or withdrawn, and never edited.
pub fn pledge_is_own(earlier: Pledge?, later: Pledge?, headed: Text?) -> Bool {
  match (earlier, later) {
    (none, some(pledge)) | (some(pledge), none) => pledge.department_id == headed
    else => false
  }
}

pub fn pledge_is_in_time(before: State, earlier: Pledge?, later: Pledge?, now: Moment) -> Bool {
  if earlier is some(withdrawn) and before.requests.get(withdrawn.request_id)?.place is not none {
    return false
  }

  made = later else return true
  made.quarter == Quarter.at(now) and before.requests.get(made.request_id)?.stage == :open
}

// A request that has a place keeps it, and its price. A new place is after all the earlier ones.
pub fn place_is_fair(
  earlier: Request?,
  later: Request?,
  count_before: Int,
  count_after: Int,
) -> Bool {
  if earlier?.place is not none {
    return later?.place == earlier?.place and later?.price == earlier?.price
  }

  place = later?.place else return true
  count_before < place <= count_after
}

pub fn is_built_in_turn(
  before: State,
  earlier: Request?,
  later: Request?,
  is_web_team: Bool,
) -> Bool {
  now = later else return false
  was = earlier else return now.stage is :unpriced
  if was.stage == now.stage { return true }
  match (was.stage, now.stage) {
    (:queued, :building) => is_web_team and before.waiting_ahead_of(was).is_empty()
    (:building, :shipped) => is_web_team
    else => was.place is none and now.stage is not (:building | :shipped)
  }
}

pub fn head_may_close(earlier: Request?, later: Request?, headed: Text?) -> Bool {
  match (earlier?.stage == :closed, later?.stage == :closed) {
    (false, true) => later?.department_id == headed
    (true, false) => false
    else => true
  }
}
