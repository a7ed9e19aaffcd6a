// The build queue, as everyone sees it.
import server/backend { User }
import ./board { Card }
import ./state { State }

// `days_ahead` is the price of all that's being built, or waiting in front of it.
pub data Waiting { card: Card, days_ahead: Int }

// `days_in_all` is the price of everything that's backed and hasn't shipped.
pub data Schedule {
  building: List<Card>,
  waiting: List<Waiting>,
  days_in_all: Int,
  recently_shipped: List<Card>,
}

const most_shipped_shown = 5

export query current(_: User, db: State) -> Schedule {
  building = board.cards_at(db, :building).sorted_by(card => card.since)
  var waiting = List<Waiting>(), days_ahead = building.sum(card => card.pledged)
  for (id, request) in db.requests.all_by(it => it.waiting).to_list() {
    waiting.push(Waiting { card: board.card(db, id, request), days_ahead })
    days_ahead += request.pledged
  }

  shipped = db.requests.all_by(it => it.shipped).reversed().limit(most_shipped_shown).to_list()
  Schedule {
    building,
    waiting,
    days_in_all: days_ahead,
    recently_shipped: shipped.map(((id, it)) => board.card(db, id, it)),
  }
}
