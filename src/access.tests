import server/access_test { Customer }
import server/scenarios { Reply, TestClient, anonymous, as_user, checkpoint }
import server/two_worlds
import ./account
import ./charity {
  abandon_call, charity, close_request, merge_call, moving, new_head, pledge, post, priced, reprice,
  withdrawing,
}
import ./closing
import ./departments
import ./history
import ./logins { invited, mailed_code, signed_in }
import ./main { play }
import ./people { Position }
import ./queue
import ./requests { Wording }
import ./reset

// This fails if a user can see or change what's another's, or use what's only for a lead. It finds
// each export by itself. What the app is meant to share is listed here.
test "each route keeps users apart" with scenarios {
  set_time_limit(5m)
  access_test.run(play, set_up_users, [
    :shared("/_calls/account/join"),
    :shared("/_calls/reset/*"),
    :shared("/_calls/departments/list"),
    :shared("/_calls/board/*"),
    :shared("/_calls/schedule/current"),
    :shared("/_calls/catalog/all"),
    :shared("/_calls/history/*"),
    :shared("/_calls/ledger/statement"),
    :shared("/_calls/outlook/mine"),
    :shared("/_calls/requests/one"),
    :shared("/_calls/pledges/pledge"),
  ])
}

// The test above lets a `:shared` route send anything. This one plays a scene twice, changing only
// a secret, and fails if any route then sends an outsider something different.
test "only a lead can tell what someone's email address is" with scenarios {
  set_time_limit(5m)
  two_worlds.run(play, worlds => {
    (lead, (bo, _), (dev, _)) = (signed_in("admin"), invited("bo"), invited("dev", :developer))
    position = Position { role: :developer }
    _ = worlds.secretly_either(
      owner: lead,
      outsiders: [bo, dev, anonymous()],
      () => lead.post_call(Server.people.invite(position, "Ann", "ann@example.com")),
      () => lead.post_call(Server.people.invite(position, "Ann", "amy@example.com")),
    )
  })
}

// An address is likelier to leak beside something that its owner has done. Signing in is left
// to the next test, since here the outsiders would repeat her own call, with her password.
test "nor does what someone does on the board give her address away" with scenarios {
  set_time_limit(5m)
  two_worlds.run(play, except: ["POST /_calls/account/sign_in"], worlds => {
    cast = charity()
    policy = cast.lead.send(Server.departments.add("Policy", 9))
    login = worlds.secretly_either(
      owner: cast.lead,
      outsiders: [copy cast.fay, copy cast.dev, anonymous()],
      () => ann_joins(cast.lead, "ann", policy),
      () => ann_joins(cast.lead, "amy", policy),
    )

    ann = as_user("ann").with_login(login)
    map = priced(cast, ann, "Map", 9)
    pledge(ann, map, 5)
    ann.send(Server.history.comment(map, "Who else would use this?"))
  })
}

// Returns the reply that signs her in.
fn ann_joins(lead: TestClient, mailbox: Str, department_id: Str) -> Reply {
  (email, since) = ("{mailbox}@example.com", checkpoint())
  lead.send(Server.people.invite(Position { role: :head, department_id }, "Ann", email))
  anonymous().send(Server.reset.set_password(mailed_code(mailbox, since), "a-password"))
  anonymous().post_call(Server.account.sign_in(email, "a-password"))
}

test "without her password, signing in doesn't tell whether an address has an account"
    with scenarios {
  play(() => {
    _ = invited("ann")
    known = anonymous().post_call(Server.account.sign_in("ann@example.com", "a-wrong-one"))
    unknown = anonymous().post_call(Server.account.sign_in("amy@example.com", "a-wrong-one"))
    expect known.status() == 400 and unknown.status() == 400 and known.body == unknown.body
  })
}

// All that someone can use without signing in. The GETs hold no data, and for a visitor, `live`
// follows only the queries that would be listed here.
const open_to_visitors: List<Text> = [
  "GET /*", "GET /assets/*", "GET /healthz", "POST /_calls/account/join",
  "POST /_calls/account/sign_in", "POST /_calls/live", "POST /_calls/reset/send_link",
  "POST /_calls/reset/set_password",
]

// This asks the server for its routes, so a new one fails here unless it turns visitors away.
test "a visitor can't read any of the board" with scenarios {
  play(() => {
    var answered = List<Text>()
    for (method, path) in scenarios.served_routes() {
      if anonymous().call(method, path, "\{}").status() != 401 { answered.push("{method} {path}") }
    }

    expect answered.sorted() == open_to_visitors
  })
}

// The test above doesn't look at what the open routes send.
test "nothing that a visitor is sent depends on whether a request was posted" with scenarios {
  set_time_limit(5m)
  two_worlds.run(play, worlds => {
    fay = new_head("Fay", "Fundraising", 20)
    posting = Server.requests.post(Wording { title: "Map", need: "To find our supporters" })
    _ = worlds.secretly(owner: fay, outsiders: [anonymous()], () => fay.post_call(posting))
  })
}

const only_for_leads = "/_calls/abandoning/* /_calls/people/* /_calls/departments/add /_calls/departments/settings /_calls/departments/change"

// This is called for each of two users, on one server. If the test can't make an export work, it
// prints a line to add here, and a release waits for that.
fn set_up_users(name: Str) -> Customer {
  (head, signed_out, lead) =
    (new_head(name, "{name} team", 50), invited("old-{name}").0, signed_in("admin"))
  expect signed_out.post("/_calls/sign_out", "").status() == 204
  (developer, _) = invited("dev-{name}", :developer)
  (leaver, leaver_id) = invited("left-{name}", :lead)
  map = post(head, "{name} map")
  reprice(developer, map, 30)
  pledge(head, map, 2)
  pledge(head, map, 3)
  head.send(withdrawing(head, map))
  pledge(head, map, 27)
  developer.send(Server.queue.start(map))
  developer.send(Server.queue.put_back(map))
  developer.send(Server.queue.start(map))
  developer.send(Server.queue.ship(map))
  rota = post(head, "{name} rota")
  close_request(head, rota)
  developer.send(Server.closing.reopen(rota))
  app = post(head, "{name} app")
  reprice(developer, app, 4)
  pledge(head, app, 4)
  atlas = post(head, "{name} atlas")
  reprice(developer, atlas, 9)
  reprice(developer, rota, 5)
  pledge(head, rota, 2)
  developer.send(merge_call(rota, atlas))
  head.send(moving(head, rota))
  lead.send(abandon_call(app))
  Customer {
    people: [head],
    staff: [copy lead, copy developer],
    staff_only: [
      only_for_leads,
      "/_calls/merging/* /_calls/pricing/* /_calls/queue/* /_calls/closing/reopen",
    ],
    refused: [(signed_out, "/_calls/account/me"), (developer, only_for_leads)],
    leavers: [(leaver, lead.new_call(Server.people.set_disabled(leaver_id, true)))],
  }
}
