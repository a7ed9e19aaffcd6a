import test_tabs { open_tab }
import server/scenarios { TestClient, anonymous, checkpoint }
import ./account { mailed_code, signed_in }
import ./main { play }
import ./people
import ./reset
import ./roles { Role }

// Returns someone whom the first lead has invited, and their account's id.
pub fn invited(name: Str, role: Role = :head, department_id: Str = "") -> (TestClient, Text) {
  (lead, since) = (signed_in("admin"), checkpoint())
  login = name.lower_ascii()
  lead.send(Server.people.invite(Position { role, department_id }, name, "{login}@example.com"))
  anonymous().send(Server.reset.set_password(mailed_code(name, since), "a-password"))
  (signed_in(login), id_of(lead, login))
}

fn id_of(lead: TestClient, name: Str) -> Text {
  everyone = lead.send(Server.people.list())
  copy (everyone.first_where(it => it.email == "{name}@example.com") else panic("not listed")).id
}

test "a lead invites a head, moves her to the web team, and disables her"
    with scenarios, test_tabs {
  play(() => {
    lead = signed_in("admin")
    _ = lead.send(Server.departments.add("Events", 10))
    (office, since) = (lead.open_tab("/people"), checkpoint())
    office.click("Invite someone")
    office.type("Their name", "ann")
    office.type("Their email", "ann@example.com")
    office.type("Department", "Events")
    office.click("Invite")
    anonymous().send(Server.reset.set_password(mailed_code("ann", since), "a-password"))

    ann = signed_in("ann")
    expect ann.send(Server.account.me()).standing?.department.name == "Events"
    expect office.is_visible("Head of Events")
    office.click("Change ann@example.com")
    office.type("Role", "Developer")
    office.click("Save")
    me = ann.send(Server.account.me())
    expect me.role is :developer and me.standing is none

    office.click("Disable ann@example.com")
    expect ann.send(Server.account.me()) fails e and e.kind is :signed_out
  })
}

test "nobody but a lead can invite, appoint or disable anyone" with scenarios {
  play(() => {
    role: Role = each(:head, :developer)
    ((ann, ann_id), (_, bo_id)) = (invited("ann", role), invited("bo"))
    lead = Position { role: :lead }
    expect ann.send(Server.people.invite(lead, "cy", "cy@example.com")) fails e
      and e.kind is :forbidden
    promotion = Edit.of(Position { role }, lead)
    expect ann.send(Server.people.set_position(ann_id, promotion)) fails e and e.kind is :forbidden
    expect ann.send(Server.people.set_disabled(bo_id, true)) fails e and e.kind is :forbidden
  })
}

test "nobody is made the head of a department that doesn't exist" with scenarios {
  play(() => {
    expect invited("ann", :head, "nowhere") fails e and e.message == "There's no such department."
  })
}

test "a lead can disable another, even the first, but not themselves" with scenarios {
  play(() => {
    ((ann, ann_id), first) = (invited("ann", :lead), signed_in("admin"))
    ann.send(Server.people.set_disabled(id_of(ann, "admin"), true))
    expect first.send(Server.people.list()) fails e and e.kind is :signed_out
    expect ann.send(Server.people.set_disabled(ann_id, true)) fails e and e.kind is :forbidden
  })
}

test "a head who is disabled is no longer listed as her department's" with scenarios {
  play(() => {
    lead = signed_in("admin")
    events = lead.send(Server.departments.add("Events", 10))
    ((_, ann_id), _) = (invited("ann", :head, events), invited("bo", :head, events))
    expect lead.send(Server.departments.list())[0].heads == ["ann", "bo"]
    lead.send(Server.people.set_disabled(ann_id, true))
    expect lead.send(Server.departments.list())[0].heads == ["bo"]
  })
}

test "a form that was opened before someone was disabled can't make them a head" with scenarios {
  play(() => {
    lead = signed_in("admin")
    (events, (_, ann_id)) = (lead.send(Server.departments.add("Events", 10)), invited("ann"))
    change = Edit.of(Position { role: :head }, Position { role: :head, department_id: events })
    lead.send(Server.people.set_disabled(ann_id, true))
    expect lead.send(Server.people.set_position(ann_id, change)) fails e
      and e.message.contains("disabled")
    expect lead.send(Server.departments.list())[0].heads.is_empty()
  })
}

test "a lead can't make themselves the head of a department" with scenarios {
  play(() => {
    lead = signed_in("admin")
    head = Position { role: :head, department_id: lead.send(Server.departments.add("Events", 10)) }
    moving =
      Server.people.set_position(id_of(lead, "admin"), Edit.of(Position { role: :lead }, head))
    expect lead.send(moving) fails e and e.kind is :forbidden
  })
}

test "nobody is invited under a name that's in use, unless it's their own invitation again"
    with scenarios, test_tabs {
  play(() => {
    (lead, head) = (signed_in("admin"), Position { role: :head })
    lead.send(Server.people.invite(head, "Ann", "ann@example.com"))
    lead.send(Server.people.invite(head, "Ann", "ann@example.com"))
    tab = lead.open_tab("/people")
    tab.click("Invite someone")
    tab.type("Their name", "ann")
    tab.type("Their email", "another@example.com")
    tab.click("Invite")
    expect tab.is_visible("Someone else already has that name.")
    expect lead.send(Server.people.list()).size == 2
  })
}

test "a lead who is added by the settings gets a name that's free" with scenarios {
  play(() => {
    _ = invited("ann").0.send(Server.account.rename(Edit.of("ann", "Web team lead 2")))
    scenarios.start(["ADMIN_EMAIL=second@example.com"])
    expect signed_in("second").send(Server.account.me()).name == "Web team lead 3"
  })
}

test "a lead who is removed can't get back in by an invitation that they sent" with scenarios {
  play(() => {
    ((bo, bo_id), first, since) = (invited("bo", :lead), signed_in("admin"), checkpoint())
    bo.send(Server.people.invite(Position { role: :lead }, "Spare", "spare@example.com"))
    code = mailed_code("spare", since)
    if each(true, false) {
      first.send(Server.people.set_disabled(bo_id, true))
    } else {
      demotion = Edit.of(Position { role: :lead }, Position { role: :developer })
      _ = first.send(Server.people.set_position(bo_id, demotion))
    }

    expect anonymous().send(Server.reset.set_password(code, "a-password")) fails e
      and e.code == "bad-link"
  })
}
