// The build queue, as everyone sees it.
import server/backend { User }
import ./board { Card }
import ./records { Stage }
import ./state { State }

// `days_ahead` is the price of all that's being built, or waiting in front of it.
pub data Waiting { card: Card, days_ahead: Int }

// `days_in_all` is the price of everything that's backed and hasn't shipped.
pub data Schedule {
  building: List<Card>,
  waiting: List<Waiting>,
  days_in_all: Int,
  recently_shipped: List<Card>,
}

const most_shipped_shown = 5

export query current(_: User, db: State) -> Schedule {
  claim succeeds and is_the_queue(db, result.waiting.map(it => it.card))

  building = board.cards_at(db, :building).sorted_by(card => card.since)
  cards = waiting_cards(db)
  var waiting = List<Waiting>(), days_ahead = building.sum(card => card.pledged)
  for done, card in cards {
    invariant waiting.map(it => it.card) == cards[..done]

    waiting.push(Waiting { card, days_ahead })
    days_ahead += card.pledged
  }

  shipped = db.requests.all_by(it => it.shipped).reversed().limit(most_shipped_shown).to_list()
  Schedule {
    building,
    waiting,
    days_in_all: days_ahead,
    recently_shipped: shipped.map(((id, it)) => board.card(db, id, it)),
  }
}

// This sorts, where it could walk the index of places, so that a proof knows that none comes twice.
fn waiting_cards(db: State) -> List<Card> {
  claim is_the_queue(db, result)

  queued = db.requests.all_with_key(it => it.stage, Stage.queued.name).to_list()
  rows = queued.sorted_by(row => row.1.place else 0)
  prove rows.all_distinct(row => row.0)
  prove every id: Text {
    rows.any(row => row.0 == id) == (db.requests.row(id)?.stage == :queued)
  }

  prove every row in rows { db.requests.row(row.0) == row.1 }
  var cards = List<Card>()
  for done, (id, request) in rows {
    invariant cards.size == done and every i in 0..done { cards[i].id == rows[i].0 }
    invariant if has_distinct_places(db) {
      every i in 0..done { cards[i].position == i + 1 }
    }

    cards.push(board.card(db, id, request))

    // The requests that are ahead of this one are just those that were listed before it.
    prove if has_distinct_places(db) { cards[done].position == done + 1 } by {
      same_size(db.waiting_ahead_of(request), rows[..done].map(row => row.0))
    }
  }

  cards
}

// Whether these are all the waiting requests, once each and in the order of their places, and are
// numbered 1, 2, 3 and so on.
spec fn is_the_queue(db: State, cards: [Card]) -> Bool {
  has_all = every id: Text {
    cards.any(card => card.id == id) == (db.requests.row(id)?.stage == :queued)
  }

  is_in_order = every i in 0..cards.size {
    every j in 0..i { place_of(db, cards[j].id) <= place_of(db, cards[i].id) }
  }

  is_numbered = if has_distinct_places(db) {
    every i, card in cards { card.position == i + 1 }
  } else {
    true
  }

  has_all and cards.all_distinct(card => card.id) and is_in_order and is_numbered
}

spec fn place_of(db: State, id: Str) -> Int { db.requests.row(id)?.place else 0 }

// The store refuses any change that would make this false, since the index of places is unique.
spec fn has_distinct_places(db: State) -> Bool {
  every a: Text {
    every b: Text {
      if db.requests.row(a)?.place is some(place) and db.requests.row(b)?.place == place { a == b }
    }
  }
}

proof fn same_size(set: Set<Text>, list: [Text]) {
  require list.all_distinct(it => it)
  require every it in list { set.has(it) }
  require every it in set { list.has(it) }
  claim set.size == list.size

  pigeonhole(list, it => it, set.keys())
  pigeonhole(set.keys(), it => it, list)
}
