// What a head has left, and what she could do with it.
import server/backend { Now, User }
import ../share/quarters { Quarter }
import ./access
import ./board { Card }
import ./departments { Standing }
import ./ledger { Entry }
import ./reach
import ./records { Stage }
import ./state { State }

pub data Outlook {
  standing: Standing,
  within_reach: List<Card>,
  affordable_count: Size,  // how many of those, from the first on, she could complete together
  withdrawable: List<Entry>,
  followed: List<Card>,
}

// This is none for someone who heads no department.
export query mine(user: User, db: State, now: Now) -> Outlook? {
  reader = access.actor(db, user.id, user.role)
  department_id = try reader.department_id()
  standing = departments.standing(db, department_id, Quarter.at(now))
  within_reach = reach.within_reach(board.cards_at(db, :open), standing.left)
  Outlook {
    standing,
    within_reach,
    affordable_count: reach.count_affordable(within_reach, standing.left),
    withdrawable: ledger.entries_of(db, reader, now, department_id).filter(it => it.may_withdraw),
    followed: followed_by(db, department_id),
  }
}

// The unfinished requests that a department has posted or backed, from the furthest along.
fn followed_by(db: State, department_id: Str) -> List<Card> {
  stages: [Stage] = [:building, :queued, :open, :unpriced]
  cards =
    stages.flat_map(stage => board.cards_at(db, stage).sorted_by(card => card.position else 0))
  cards.filter(card => {
    card.department.id == department_id or card.shares.any(it => it.department.id == department_id)
  })
}
