import test_tabs { css }
import server/scenarios { anonymous, checkpoint }
import ./logins { accept, appointing, id_of, invited, mailed_code, send_invitation, signed_in }
import ./main { play }
import ./reset
import ./roles { Role }

test "a lead invites a head, moves her to the web team, and disables her"
    with scenarios, test_tabs {
  play(() => {
    lead = signed_in("admin")
    _ = lead.send(Server.departments.add("Events", 10))
    (office, since) = (lead.open_tab("/people"), checkpoint())
    office.click("Invite someone")
    office.type("Their name", "ann")
    office.type("Their email", "ann@example.com")
    office.type("Department", "Events")
    office.click("Invite")
    anonymous().send(Server.reset.set_password(mailed_code("ann", since), "a-password"))

    ann = signed_in("ann")
    expect ann.send(Server.account.me()).standing?.department.name == "Events"
    expect office.is_visible("Head of Events")
    office.click("Change ann@example.com")
    office.type("Role", "Developer")
    office.click("Save")
    me = ann.send(Server.account.me())
    expect me.role is :developer and me.standing is none

    office.click("Disable ann@example.com")
    expect ann.send(Server.account.me()) fails e and e.kind is :signed_out
  })
}

test "nobody but a lead can invite, appoint or disable anyone" with scenarios {
  play(() => {
    role: Role = each(:head, :developer)
    ((ann, ann_id), (_, bo_id)) = (invited("ann", role), invited("bo"))
    lead = Position { role: :lead }
    expect ann.send(Server.people.invite(lead, "cy", "cy@example.com")) fails e
      and e.kind is :forbidden
    promotion = appointing(ann_id, Position { role }, lead)
    expect ann.send(promotion) fails e and e.kind is :forbidden
    expect ann.send(Server.people.set_disabled(bo_id, true)) fails e and e.kind is :forbidden
  })
}

test "nobody is made the head of a department that doesn't exist" with scenarios {
  play(() => {
    expect invited("ann", :head, "nowhere") fails e and e.message == "There's no such department."
  })
}

test "a lead can disable another, even the first, but not themselves" with scenarios {
  play(() => {
    ((ann, ann_id), first) = (invited("ann", :lead), signed_in("admin"))
    _ = ann.send(Server.people.set_disabled(id_of(ann, "admin"), true))
    expect first.send(Server.people.list()) fails e and e.kind is :signed_out
    expect ann.send(Server.people.set_disabled(ann_id, true)) fails e and e.kind is :forbidden
  })
}

test "a head who is disabled is no longer listed as her department's" with scenarios {
  play(() => {
    lead = signed_in("admin")
    events = lead.send(Server.departments.add("Events", 10))
    ((_, ann_id), _) = (invited("ann", :head, events), invited("bo", :head, events))
    expect lead.send(Server.departments.list())[0].heads == ["ann", "bo"]
    _ = lead.send(Server.people.set_disabled(ann_id, true))
    expect lead.send(Server.departments.list())[0].heads == ["bo"]
  })
}

test "a form that was opened before someone was disabled can't make them a head" with scenarios {
  play(() => {
    lead = signed_in("admin")
    (events, (_, ann_id)) = (lead.send(Server.departments.add("Events", 10)), invited("ann"))
    change =
      appointing(ann_id, Position { role: :head }, Position { role: :head, department_id: events })
    _ = lead.send(Server.people.set_disabled(ann_id, true))
    expect lead.send(change) fails e and e.message.contains("disabled")
    expect lead.send(Server.departments.list())[0].heads.is_empty()
  })
}

test "a lead can't make themselves the head of a department" with scenarios {
  play(() => {
    lead = signed_in("admin")
    head = Position { role: :head, department_id: lead.send(Server.departments.add("Events", 10)) }
    moving = appointing(id_of(lead, "admin"), Position { role: :lead }, head)
    expect lead.send(moving) fails e and e.kind is :forbidden
  })
}

test "a lead who is removed can't get back in by an invitation that they sent" with scenarios {
  play(() => {
    ((bo, bo_id), first) = (invited("bo", :lead), signed_in("admin"))
    code = send_invitation(bo, "Spare", Position { role: :lead })
    if each(true, false) {
      _ = first.send(Server.people.set_disabled(bo_id, true))
    } else {
      demotion = appointing(bo_id, Position { role: :lead }, Position { role: :developer })
      _ = first.send(demotion)
    }

    expect accept(code) fails e and e.code == "bad-link"
  })
}

test "whoever removes a lead is told whose invitations went with them" with scenarios, test_tabs {
  play(() => {
    (bo, first) = (invited("Bo", :lead).0, signed_in("admin"))
    head = Position { role: :head, department_id: bo.send(Server.departments.add("Events", 20)) }
    to_cy = send_invitation(bo, "Cy", Position { role: :lead })
    accept(send_invitation(bo, "Di", head))
    _ = (send_invitation(bo, "Ed", head), send_invitation(bo, "Abe", head))
    to_ed = send_invitation(first, "Ed", head)

    tab = first.open_tab("/people")
    if each(true, false) {
      tab.click("Disable bo@example.com")
      tab.click("Enable bo@example.com")
    } else {
      for role in ["Developer", "Web team lead"] {
        tab.click("Change bo@example.com")
        tab.type("Role", role)
        tab.click("Save")
      }
    }

    scenarios.wait(1m)
    expect tab.texts(css("#withdrawn li"))
      == ["Abe (abe@example.com), Head of Events", "Cy (cy@example.com), Web team lead"]
    expect tab.texts(css("td:nth-child(2)"))
      == ["bo@example.com", "di@example.com", "ed@example.com", "admin@example.com"]
    expect accept(to_cy) fails e and e.code == "bad-link"
    accept(to_ed)
    expect signed_in("di").send(Server.departments.list())[0].heads == ["Di", "Ed"]

    // Their names and addresses are free again.
    _ = invited("Cy", :lead)
    tab.click("Clear this list")
    expect tab.count(css("#withdrawn")) == 0
  })
}

test "they're still told if the reply is lost" with scenarios, test_tabs {
  play(() => {
    _ = send_invitation(invited("Bo", :lead).0, "Cy", Position { role: :developer })
    tab = signed_in("admin").open_tab("/people")
    button: Str = each("Disable bo@example.com", "Save")
    if button == "Save" {
      tab.click("Change bo@example.com")
      tab.type("Role", "Developer")
    }

    tab.set_network(:lost_reply(1))
    tab.click(button)
    scenarios.wait(45s)
    expect tab.texts(css("#withdrawn li")) == ["Cy (cy@example.com), Developer"]
    expect tab.is_focused(css("#withdrawn"))
  })
}

test "a lead's form doesn't undo another lead's change unawares" with scenarios, test_tabs {
  play(() => {
    ((ann, ann_id), (bo, _)) = (invited("Ann"), invited("Bo", :lead))
    tab = signed_in("admin").open_tab("/people")
    tab.click("Change ann@example.com")
    tab.type("Role", "Developer")
    _ = bo.send(appointing(ann_id, Position { role: :head }, Position { role: :lead }))
    scenarios.wait(each(0s, 15s))
    for _ in 0..2 { tab.click("Save") }
    expect ann.send(Server.account.me()).role is :lead
    tab.click("Keep mine")
    tab.click("Save")
    expect ann.send(Server.account.me()).role is :developer
  })
}
