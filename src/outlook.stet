// What a head has left, and what she could do with it.
import server/backend { Now, User }
import ../share/quarters { Quarter }
import ./access
import ./board { Card }
import ./departments { Standing }
import ./ledger { Entry }
import ./reach
import ./records { pledged_by, Stage }
import ./roles { Role }
import ./state { State }

pub data Outlook {
  standing: Standing,
  within_reach: List<Card>,
  affordable_count: Size,  // how many of those, from the first on, she could complete together
  withdrawable: List<Entry>,
  followed: List<Card>,
}

// This is none for someone who heads no department.
export query mine(user: User, db: State, now: Now) -> Outlook? {
  spec headed = if user.role < Role.developer.rank() { db.heads.row(user.id) } else { none }
  claim if pledges_have_requests(db) { succeeds }
  claim if succeeds { result?.standing.department.id == headed }
  claim if succeeds and result is some(shown) and headed is some(id) {
    budget = db.budget(id, Quarter.at(now))
    shown.standing.left == budget.allowance - budget.pledged
  }

  claim if succeeds and result is some(shown) {
    are_the_suggestions(db, shown.within_reach, shown.standing.left)
  }

  claim if succeeds and result is some(shown) {
    shown.affordable_count == reach.count_affordable(shown.within_reach, shown.standing.left)
  }

  reader = access.actor(db, user.id, user.role)
  department_id = try reader.department_id()
  standing = departments.standing(db, department_id, Quarter.at(now))
  within_reach = reach.within_reach(board.cards_at(db, :open), standing.left)
  Outlook {
    standing,
    within_reach,
    affordable_count: reach.count_affordable(within_reach, standing.left),
    withdrawable: ledger.entries_of(db, reader, now, department_id).filter(it => it.may_withdraw),
    followed: followed_by(db, department_id),
  }
}

// Whether these are just the requests that so many days could complete, once each, with what each
// really needs, and the cheapest first.
spec fn are_the_suggestions(db: State, cards: [Card], days_left: Int) -> Bool {
  has_all = every id: Text {
    cards.any(card => card.id == id) == could_complete(db, id, days_left)
  }

  has_true_gaps = every card in cards {
    db.requests.row(card.id) is some(request) and request.pledged + card.gap == request.price
  }

  is_in_order = every i in 1..cards.size { cards[i - 1].gap <= cards[i].gap }
  has_all and cards.all_distinct(card => card.id) and has_true_gaps and is_in_order
}

spec fn could_complete(db: State, id: Str, days_left: Int) -> Bool {
  request = db.requests.row(id) else return false
  price = request.price else return false
  request.stage is :open and 2 * request.pledged >= price and request.pledged + days_left >= price
}

// `State.invariants` sees to this, since a pledge counts toward its request's total.
spec fn pledges_have_requests(db: State) -> Bool {
  every id: Text {
    if db.pledges.row(id) is some(pledge) { db.requests.row(pledge.request_id) is not none }
  }
}

// The unfinished requests that a department has posted or backed, from the furthest along. A
// duplicate counts as its kept request.
fn followed_by(db: State, department_id: Str) -> List<Card> {
  stages: [Stage] = [:building, :queued, :open, :unpriced]
  cards =
    stages.flat_map(stage => board.cards_at(db, stage).sorted_by(card => card.position else 0))
  cards.filter(card => {
    card.department.id == department_id
      or card.shares.any(it => it.department.id == department_id)
      or db.duplicates_of(card.id).any(id => has_posted_or_backed(db, department_id, id))
  })
}

fn has_posted_or_backed(db: State, department_id: Str, request_id: Str) -> Bool {
  db.requests.get(request_id)?.department_id == department_id
    or pledged_by(db.pledges, department_id, request_id) > 0
}
