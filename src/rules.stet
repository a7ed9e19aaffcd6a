// The tests that `State.rules` makes of each row that a change touches. A row is none before it's
// added, and after it's removed. They don't call access.stet, so that a slip there can't loosen
// them.
import server/saved_state { Tx }
import ./records { Request }
import ./roles { Role }
import ./state { State }

// The department that the person who makes a change is the head of.
pub fn headed_by(before: State, tx: Tx) -> Text? {
  if tx.role >= Role.developer.rank() { none } else { before.heads.get(tx.user_id) }
}

pub fn wording_is_own(earlier: Request?, later: Request?, headed: Text?) -> Bool {
  now = later else return false
  was = earlier else return now.department_id == headed
  is_same = now.title == was.title and now.need == was.need
  now.department_id == was.department_id
    and (is_same or (now.department_id == headed and was.price is none))
}
