// How a scene gets its people: inviting them, signing them in, and changing what they do.
//
// `Server.FILE.NAME(…)` makes the call that the page would. A client's `send` sends it and returns
// the result, or fails as it would on the page. `post_call` returns the whole reply.
import calls { ExportCall, Seen }
import test_tabs { BrowserTab }
import server/scenarios {
  Checkpoint, TestClient, anonymous, as_user, becomes_true, checkpoint, last_as_reply,
}
import ./account
import ./people { Invitee, Position }
import ./reset
import ./roles { Role }

// The settings in `play` add a lead, who is `signed_in("admin")`.
pub fn signed_in(name: Str) -> TestClient {
  signing_in = Server.account.sign_in("{name}@example.com", "a-password")
  as_user(name).with_login(anonymous().post_call(signing_in))
}

pub fn sign_in_by_form(tab: BrowserTab, name: Str, password: Str) {
  tab.type("Email", "{name}@example.com")
  tab.type("Password", password)
  tab.click("Sign in")
}

// Returns someone whom the first lead has invited, and their account's id.
pub fn invited(name: Str, role: Role = :head, department_id: Str = "") -> (TestClient, Text) {
  (lead, login) = (signed_in("admin"), name.lower_ascii())
  accept(send_invitation(lead, name, Position { role, department_id }))
  (signed_in(login), id_of(lead, login))
}

// Returns the code that they're mailed.
pub fn send_invitation(lead: TestClient, name: Str, position: Position) -> Text {
  since = checkpoint()
  lead.send(Server.people.invite(position, name, "{name.lower_ascii()}@example.com"))
  mailed_code(name, since)
}

// Returns the code in the newest mail to them, which starts with a link that ends in that.
pub fn mailed_code(name: Str, since: Checkpoint) -> Text {
  to_them: Text = "MAIL {name.lower_ascii()}@example.com"
  expect becomes_true(20s, () => not since.outgoing_calls(to_them).is_empty())
  line = copy last_as_reply(since.outgoing_calls(to_them)).body.lines()[0]
  Text(line.cut('#').1 else panic("the link has a code"))
}

pub fn accept(code: Str) {
  anonymous().send(Server.reset.set_password(code, "a-password"))
}

// The call that a form would send, if it had shown `shown`.
pub fn appointing(id: Str, shown: Position, wanted: Position) -> ExportCall<List<Invitee>> {
  Server.people.set_position(id, Seen.of(shown), wanted)
}

pub fn id_of(lead: TestClient, name: Str) -> Text {
  everyone = lead.send(Server.people.list())
  copy (everyone.first_where(it => it.email == "{name}@example.com") else panic("not listed")).id
}
