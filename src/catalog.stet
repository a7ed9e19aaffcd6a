// Every request that has ever been posted, in brief.
import fields
import server/backend { User }
import ./departments { Label }
import ./records { Stage }
import ./state { State }

pub data Listing {
  key id: Text,
  title: Text,
  department: Label,
  stage: Stage,
  price: Int?,
  posted_at: Moment,
  kept_id: Text?,  // if it's a duplicate
}

pub Listing is fields.Fields

// Gives the newest first.
export query all(_: User, db: State) -> List<Listing> {
  db.requests.all().reversed().to_list().map(((id, request)) => Listing {
    id,
    title: request.title,
    department: departments.label(db, request.department_id),
    stage: request.stage,
    price: request.price,
    posted_at: request.posted_at,
    kept_id: db.merges.get(id),
  })
}
