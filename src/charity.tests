// The cast that most scenes begin with.
import calls { ExportCall, Seen }
import server/scenarios { TestClient }
import ./account
import ./departments
import ./logins { invited, signed_in }
import ./pledges { Offer }
import ./pricing
import ./requests { Details, Wording }
import ./withdrawals

// Fay heads Fundraising, which has 20 days each quarter. Eve heads Events, which usually has 12.
pub data Charity { lead: TestClient, dev: TestClient, fay: TestClient, eve: TestClient }

pub fn charity(events_days: Int = 12) -> Charity {
  Charity {
    lead: signed_in("admin"),
    dev: invited("Dev", :developer).0,
    fay: new_head("Fay", "Fundraising", 20),
    eve: new_head("Eve", "Events", events_days),
  }
}

pub fn new_head(name: Str, department: Str, days: Int) -> TestClient {
  invited(name, :head, signed_in("admin").send(Server.departments.add(department, days))).0
}

// Returns the new request's id.
pub fn post(head: TestClient, title: Str) -> Text {
  head.send(Server.requests.post(Wording { title, need: "It would save us hours." }))
}

pub fn details(client: TestClient, id: Str) -> Details { client.send(Server.requests.one(id)) }

pub fn reprice(developer: TestClient, id: Str, price: Int) {
  developer.send(Server.pricing.set_price(Seen.of(details(developer, id).brief), price))
}

// Posts a request and has it priced.
pub fn priced(cast: Charity, head: TestClient, title: Str, price: Int) -> Text {
  id = post(head, title)
  reprice(cast.dev, id, price)
  id
}

// The call that a head's page would send now. For anyone else, it names no department.
pub fn pledging(
  head: TestClient,
  id: Str,
  days: Int,
  must_complete: Bool = false,
) -> ExportCall<Bool> {
  quarter = head.send(Server.departments.list())[0].quarter
  department_id = head.send(Server.account.me()).standing?.department.id else ""
  offer = Offer { request_id: id, price: details(head, id).card.price, department_id, quarter }
  Server.pledges.pledge(Seen.of(offer), days, must_complete)
}

pub fn pledge(head: TestClient, id: Str, days: Int) { _ = head.send(pledging(head, id, days)) }

pub fn days_left(head: TestClient) -> Int {
  head.send(Server.account.me()).standing?.left else panic("they head no department")
}

// The call that would withdraw her department's first pledge to a request.
pub fn withdrawing(head: TestClient, id: Str) -> ExportCall<()> {
  Server.withdrawals.withdraw(Seen.of(details(head, id).own_pledges[0].stake))
}
