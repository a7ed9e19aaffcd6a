// The cast that most scenes begin with, what they do on the board, and what they see there.
import calls { Edit, ExportCall, Seen }
import tasks
import server/scenarios { Call, Reply, TestClient }
import ../share/quarters { Quarter }
import ./abandoning { Plan }
import ./account
import ./board { Card }
import ./catalog
import ./closing
import ./departments { Settings, Standing }
import ./history { Line }
import ./logins { invited, signed_in }
import ./merging { Pair, Side }
import ./moves
import ./pledges { Offer }
import ./pricing
import ./requests { Details, Wording }
import ./withdrawals

// Fay heads Fundraising, which has 20 days each quarter. Eve heads Events, which usually has 12.
pub data Charity { lead: TestClient, dev: TestClient, fay: TestClient, eve: TestClient }

pub fn charity(events_days: Int = 12) -> Charity {
  Charity {
    lead: signed_in("admin"),
    dev: invited("Dev", :developer).0,
    fay: new_head("Fay", "Fundraising", 20),
    eve: new_head("Eve", "Events", events_days),
  }
}

pub fn new_head(name: Str, department: Str, days: Int) -> TestClient {
  invited(name, :head, signed_in("admin").send(Server.departments.add(department, days))).0
}

// Fundraising has posted the map, which costs 10, and Events the finder. Each has 20 days a
// quarter, and has pledged to its own. Returns the cast, and then those two ids.
pub fn two_maps(on_map: Int, finder_price: Int, on_finder: Int) -> (Charity, Text, Text) {
  cast = charity(events_days: 20)
  map = priced(cast, cast.fay, "Supporter map", 10)
  finder = priced(cast, cast.eve, "Postcode finder", finder_price)
  if on_map > 0 { pledge(cast.fay, map, on_map) }
  pledge(cast.eve, finder, on_finder)
  (cast, map, finder)
}

// ## What they do
//
// A helper that returns a call builds it from what the page would show now. A scene can send that
// later, or from someone else.

// Returns the new request's id.
pub fn post(head: TestClient, title: Str) -> Text {
  head.send(Server.requests.post(Wording { title, need: "It would save us hours." }))
}

pub fn reprice(developer: TestClient, id: Str, price: Int) {
  developer.send(Server.pricing.set_price(Seen.of(details(developer, id).brief), price))
}

// Posts a request and has it priced.
pub fn priced(cast: Charity, head: TestClient, title: Str, price: Int) -> Text {
  id = post(head, title)
  reprice(cast.dev, id, price)
  id
}

// For anyone but a head, this names no department.
pub fn pledging(
  head: TestClient,
  id: Str,
  days: Int,
  must_complete: Bool = false,
) -> ExportCall<Bool> {
  quarter = head.send(Server.departments.list())[0].quarter
  department_id = head.send(Server.account.me()).standing?.department.id else ""
  offer = Offer { request_id: id, price: details(head, id).card.price, department_id, quarter }
  Server.pledges.pledge(Seen.of(offer), days, must_complete)
}

pub fn pledge(head: TestClient, id: Str, days: Int) { _ = head.send(pledging(head, id, days)) }

// The call that would withdraw her department's first pledge to a request.
pub fn withdrawing(head: TestClient, id: Str) -> ExportCall<()> {
  Server.withdrawals.withdraw(Seen.of(details(head, id).own_pledges[0].stake))
}

// The call that would move her department's first pledge on a duplicate.
pub fn moving(head: TestClient, duplicate_id: Str) -> ExportCall<()> {
  offered = details(head, duplicate_id).own_pledges[0].move else panic("she's offered no move")
  Server.moves.move(Seen.of(offered))
}

pub fn close_request(client: TestClient, id: Str) {
  client.send(Server.closing.close(Seen.of(details(client, id).brief), "We've bought one."))
}

pub fn merge_call(id: Str, kept_id: Str) -> ExportCall<()> {
  Server.merging.merge(Seen.of(Pair { duplicate: shown_side(id), kept: shown_side(kept_id) }))
}

fn shown_side(id: Str) -> Side {
  shown = details(signed_in("admin"), id)
  Side { brief: shown.brief, shares: shown.card.shares }
}

// If a lead's page offers no plan, this makes one up.
pub fn abandon_call(id: Str) -> ExportCall<()> {
  made_up = Plan { request_id: id, quarter: Quarter.at(Moment.epoch()), paybacks: [] }
  plan = details(signed_in("admin"), id).abandonment else made_up
  Server.abandoning.abandon(Seen.of(plan), "It can't be done.")
}

// The call that would set Events' allowance for this quarter.
pub fn allotting_to_events(lead: TestClient, allowance: Int) -> ExportCall<Settings> {
  events = lead.send(Server.departments.list())[0].department.id
  shown = lead.send(Server.departments.settings(events))
  Server.departments.change(events, Edit.of(shown, Settings { ..shown, allowance }))
}

// Sends several clients' `new_call`s at the same moment, and returns the reply to each. Call it
// inside `simulate`, which varies the order in which they reach the server.
pub fn at_once(racing: [Call]) -> List<Reply> { tasks.map(racing, call => call.send()) }

// ## What they see

pub fn details(client: TestClient, id: Str) -> Details { client.send(Server.requests.one(id)) }

pub fn days_left(head: TestClient) -> Int {
  head.send(Server.account.me()).standing?.left else panic("they head no department")
}

// The days left and the allowance, of Events and then of Fundraising.
pub fn standings() -> List<Text> {
  signed_in("admin").send(Server.departments.list()).map(it => "{it.left} of {it.allowance}")
}

// Expects the call to be refused with these words, and to change nothing.
pub fn expect_refusal(words: Str, call: fn() fails calls.CallError) {
  before = whole_board()
  expect call() fails e and e.message.contains(words)
  expect whole_board() == before
}

// Every request with its history, and every department's days.
fn whole_board() -> (List<(Card, List<Line>)>, List<Standing>) {
  lead = signed_in("admin")
  pages = lead.send(Server.catalog.all())
    .map(it => (details(lead, it.id).card, lead.send(Server.history.of_request(it.id))))
  (pages, lead.send(Server.departments.list()))
}
