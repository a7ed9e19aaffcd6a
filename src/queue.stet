// The build queue.
import ../share/days { Days, Price }
import ./records { Request }
import ./state { State }

// Saves a request's new price or total. If the two now meet, it takes the next place in the queue.
pub fn save_backing(edit db: State, id: Str, request: Request, price: Price, pledged: Days) {
  require pledged <= price and request.place is none

  if pledged < price {
    db.requests.put(id, Request { ..request, price, pledged, stage: :open })
    return
  }

  db.backed_count += 1
  db.requests.put(id, Request { ..request, price, pledged, stage: :queued, place: db.backed_count })
}
