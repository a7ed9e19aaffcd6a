// A board with a few weeks' worth of requests on it. `stet eval src/main.stet` has `busy_board()`,
// for taking screenshots.
import server/scenarios { TestClient, wait }
import ./charity { Charity, new_head, pledge, reprice }
import ./history
import ./logins { invited, signed_in }
import ./queue
import ./requests { Wording }

// Returns the cast, and the id of the request that has had the most done to it.
pub fn busy_board() -> (Charity, Text) {
  (dev, _) = invited("Devika", :developer)
  fay = new_head("Fay", "Fundraising", 30)
  eve = new_head("Eve", "Events", 20)
  val = new_head("Val", "Volunteering", 15)
  pol = new_head("Pol", "Policy and Campaigns", 12)

  gift_aid = ask(
    fay,
    "Gift Aid declarations online",
    "We still type in paper declarations, and lose about one claim in ten.",
  )
  badges = ask(
    eve,
    "Print name badges from the guest list",
    "Making badges by mail merge takes an evening before every event.",
  )
  expenses = ask(
    val,
    "Volunteer expense claims",
    "Volunteers post us their receipts, and wait a month to be paid back.",
  )
  consent = ask(
    pol,
    "One page for email preferences",
    "People who unsubscribe from one list still hear from the other three.",
  )
  map = ask(
    fay,
    "Map of supporters by postcode",
    "We plan appeals and events without knowing where our supporters live.\n\nA map that we could filter by kind of supporter would show where a local event might fill a room, and which MPs have the most campaigners.",
  )
  rota = ask(
    val,
    "Shift rota with text reminders",
    "A fifth of volunteers miss a shift, mostly because they forget it.",
  )
  tickets =
    ask(eve, "Scan tickets at the door", "The queue at the winter concert went round the block.")
  portal = ask(
    fay,
    "Portal for regular givers",
    "Donors should be able to change their own address and monthly gift.",
  )
  _ = ask(
    pol,
    "Write-to-your-MP tool",
    "We pay an agency for each campaign, and can't keep the sign-ups.",
  )
  _ = ask(
    eve,
    "Silent auction by phone",
    "Paper bid sheets close too early, and take hours to add up.",
  )
  wait(2h)

  reprice(dev, gift_aid, 7)
  reprice(dev, badges, 3)
  reprice(dev, expenses, 6)
  reprice(dev, consent, 8)
  reprice(dev, map, 14)
  reprice(dev, rota, 10)
  reprice(dev, tickets, 5)
  reprice(dev, portal, 48)
  wait(1h)

  pledge(fay, gift_aid, 7)
  pledge(eve, badges, 3)
  pledge(val, expenses, 5)
  pledge(eve, expenses, 1)
  pledge(pol, consent, 4)
  pledge(fay, consent, 2)
  pledge(eve, consent, 2)
  pledge(fay, map, 6)
  pol.send(
    Server.history.comment(map, "We'd use this too, if it could show constituency boundaries.")
  )
  dev.send(Server.history.comment(map, "It can. That's included in the 14 days."))
  pledge(pol, map, 3)
  pledge(eve, map, 2)
  pledge(val, rota, 6)
  pledge(eve, tickets, 2)
  pledge(fay, portal, 9)
  dev.send(Server.queue.start(gift_aid))
  dev.send(Server.queue.ship(gift_aid))
  dev.send(Server.queue.start(badges))
  (Charity { lead: signed_in("admin"), dev, fay, eve }, map)
}

fn ask(head: TestClient, title: Str, need: Str) -> Text {
  head.send(Server.requests.post(Wording { title, need }))
}
