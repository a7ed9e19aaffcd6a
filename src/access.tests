import server/access_test { Customer }
import server/scenarios { anonymous }
import server/two_worlds
import ./account { joined, signed_in }
import ./charity { new_head, pledge, post, reprice, withdrawing }
import ./closing { close_request }
import ./main { play }
import ./people { invited, Position }
import ./queue
import ./requests { Wording }

// This fails if a user can see or change what's another's, or use what's only for a lead. It finds
// each export by itself. What the app is meant to share is listed here.
test "each route keeps users apart" with scenarios {
  set_time_limit(5m)
  access_test.run(play, set_up_users, [
    :shared("/_calls/account/join"),
    :shared("/_calls/reset/*"),
    :shared("/_calls/departments/list"),
    :shared("/_calls/board/*"),
    :shared("/_calls/schedule/current"),
    :shared("/_calls/catalog/all"),
    :shared("/_calls/history/*"),
    :shared("/_calls/ledger/statement"),
    :shared("/_calls/outlook/mine"),
    :shared("/_calls/requests/one"),
    :shared("/_calls/pledges/pledge"),
  ])
}

// The test above lets a `:shared` route send anything. This one plays a scene twice, changing only
// a secret, and fails if any route then sends an outsider something different.
test "only a lead can tell what someone's email address is" with scenarios {
  set_time_limit(5m)
  two_worlds.run(play, worlds => {
    (lead, (bo, _), (dev, _)) = (signed_in("admin"), invited("bo"), invited("dev", :developer))
    position = Position { role: :developer }
    _ = worlds.secretly_either(
      owner: lead,
      outsiders: [bo, dev, anonymous()],
      () => lead.post_call(Server.people.invite(position, "Ann", "ann@example.com")),
      () => lead.post_call(Server.people.invite(position, "Ann", "amy@example.com")),
    )
  })
}

// All that someone can use without signing in. The GETs hold no data, and for a visitor, `live`
// follows only the queries that would be listed here.
const open_to_visitors: List<Text> = [
  "GET /*", "GET /assets/*", "GET /healthz", "POST /_calls/account/join",
  "POST /_calls/account/sign_in", "POST /_calls/live", "POST /_calls/reset/send_link",
  "POST /_calls/reset/set_password",
]

// This asks the server for its routes, so a new one fails here unless it turns visitors away.
test "a visitor can't read any of the board" with scenarios {
  play(() => {
    var answered = List<Text>()
    for (method, path) in scenarios.served_routes() {
      if anonymous().call(method, path, "\{}").status() != 401 { answered.push("{method} {path}") }
    }

    expect answered.sorted() == open_to_visitors
  })
}

// The test above doesn't look at what the open routes send.
test "nothing that a visitor is sent depends on whether a request was posted" with scenarios {
  set_time_limit(5m)
  two_worlds.run(play, worlds => {
    fay = new_head("Fay", "Fundraising", 20)
    posting = Server.requests.post(Wording { title: "Map", need: "To find our supporters" })
    _ = worlds.secretly(owner: fay, outsiders: [anonymous()], () => fay.post_call(posting))
  })
}

const only_for_leads =
  "/_calls/people/* /_calls/departments/add /_calls/departments/settings /_calls/departments/change"

// This is called for each of two users, on one server. If the test can't make an export work, it
// prints a line to add here, and a release waits for that.
fn set_up_users(name: Str) -> Customer {
  (head, signed_out, lead) =
    (new_head(name, "{name} team", 50), joined("old-{name}"), signed_in("admin"))
  expect signed_out.post("/_calls/sign_out", "").status() == 204
  (developer, _) = invited("dev-{name}", :developer)
  (leaver, leaver_id) = invited("left-{name}", :lead)
  map = post(head, "{name} map")
  reprice(developer, map, 30)
  pledge(head, map, 2)
  pledge(head, map, 3)
  head.send(withdrawing(head, map))
  pledge(head, map, 27)
  developer.send(Server.queue.start(map))
  developer.send(Server.queue.ship(map))
  rota = post(head, "{name} rota")
  close_request(head, rota)
  developer.send(Server.closing.reopen(rota))
  Customer {
    people: [head],
    staff: [copy lead, copy developer],
    staff_only: [only_for_leads, "/_calls/pricing/* /_calls/queue/* /_calls/closing/reopen"],
    refused: [(signed_out, "/_calls/account/me"), (developer, only_for_leads)],
    leavers: [(leaver, lead.new_call(Server.people.set_disabled(leaver_id, true)))],
  }
}
