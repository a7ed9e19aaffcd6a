// The requests that aren't yet fully backed, as everyone sees them.
import server/backend { User }
import ./departments { Label }
import ./records { Request, Stage }
import ./state { State }

// What a list shows of a request.
pub data Card {
  key id: Text,
  title: Text,
  need: Text,
  department: Label,
  posted_at: Moment,
  stage: Stage,
  price: Int?,
}

pub data Board { open: List<Card>, unpriced: List<Card> }

pub fn card(db: State, id: Str, request: Request) -> Card {
  Card {
    id,
    title: request.title,
    need: request.need,
    department: departments.label(db, request.department_id),
    posted_at: request.posted_at,
    stage: request.stage,
    price: request.price,
  }
}

// Gives the oldest first.
pub fn cards_at(db: State, stage: Stage) -> List<Card> {
  rows = db.requests.all_with_key(it => it.stage, stage.name).to_list()
  rows.map(((id, request)) => card(db, id, request))
}

export query current(_: User, db: State) -> Board {
  Board { open: cards_at(db, :open), unpriced: cards_at(db, :unpriced) }
}
