// The requests that aren't yet fully backed, as everyone sees them.
import fields
import server/backend { User }
import ../share/days { Days, Price }
import ./departments { Label }
import ./records { Request, Stage }
import ./state { State }

// All that one department has pledged to a request.
pub data Share { department: Label, days: Int }

// What a list shows of a request.
pub data Card {
  key id: Text,
  title: Text,
  need: Text,
  department: Label,
  posted_at: Moment,
  stage: Stage,
  since: Moment,
  position: Int?,  // 1 if it's next to be started, and none unless it's waiting in the queue
  price: Price?,
  pledged: Days,
  gap: Days,  // how many more days it needs, or 0 if it has no price
  shares: List<Share>,
} where gap == (price else 0) - pledged

// All that the page needs to link to a request.
pub data Link { key id: Text, title: Text }

pub Link is fields.Fields

pub data Board { open: List<Card>, unpriced: List<Card> }

pub fn link(db: State, id: Str) -> Link {
  Link { id, title: db.requests.get(id)?.title else panic("a request is never deleted") }
}

pub fn card(db: State, id: Str, request: Request) -> Card {
  claim result.id == id and result.stage == request.stage
  claim result.price == request.price and result.pledged == request.pledged
  claim if request.stage is :queued {
    result.position == db.waiting_ahead_of(request).size + 1
  } else {
    result.position is none
  }

  Card {
    id,
    title: request.title,
    need: request.need,
    department: departments.label(db, request.department_id),
    posted_at: request.posted_at,
    stage: request.stage,
    since: request.since,
    position: if request.stage is :queued { db.waiting_ahead_of(request).size + 1 } else { none },
    price: request.price,
    pledged: request.pledged,
    gap: request.gap(),
    shares: shares_in(db, [id]),
  }
}

// The departments come in the order in which they first pledged, taking each request in turn.
pub fn shares_in(db: State, request_ids: [Text]) -> List<Share> {
  var totals = Map<Text, Int>()
  for request_id in request_ids {
    for pledge in db.pledges.all_with_key(it => it.request, request_id).values() {
      totals.get_or_insert(pledge.department_id, 0) += pledge.days
    }
  }

  totals.map((id, days) => Share { department: departments.label(db, id), days })
}

// Gives the oldest first.
pub fn cards_at(db: State, stage: Stage) -> List<Card> {
  claim every id: Text {
    result.any(it => it.id == id) == (db.requests.row(id)?.stage == stage)
  }

  claim result.all_distinct(it => it.id)
  claim every it in result {
    db.requests.row(it.id) is some(request)
      and it.stage == stage
      and it.price == request.price
      and it.pledged == request.pledged
  }

  rows = db.requests.all_with_key(it => it.stage, stage.name).to_list()
  rows.map(((id, request)) => card(db, id, request))
}

// The open requests that are nearest to their price come first.
export query current(_: User, db: State) -> Board {
  open = cards_at(db, :open).sorted_by(card => -(card.pledged * 1_000_000 / (card.price else 1)))
  Board { open, unpriced: cards_at(db, :unpriced) }
}
