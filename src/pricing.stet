// The developers' prices.
import calls { Seen }
import server/backend { Tx }
import ../share/days { Price }
import ./access
import ./records { Request }
import ./requests { Brief }
import ./state { State }

// `seen` keeps a developer from pricing a wording that they haven't read, or from replacing a
// colleague's price unawares.
export mutation set_price(edit db: State, edit tx: Tx, seen: Seen<Brief>, price: Price) {
  id = seen.value.id
  request = access.request(db, tx, id, :price)
  seen.check_unchanged(Brief(id, request))
  db.requests.put(id, Request { ..request, price, stage: :open })
}
