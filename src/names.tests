import calls { Edit }
import test_tabs { css }
import server/scenarios
import ./account
import ./charity { charity, post }
import ./departments
import ./history
import ./logins { appointing, invited, signed_in }
import ./main { play }
import ./people { Position }

// Every character that Unicode's own tables give a property.
fn chars_with(property: Str) -> List<Char> {
  ranges = unicode.property_ranges(property) else panic("there's no such property")
  var found = List<Char>()
  for range in ranges.chunks(2) {
    for code in range[0]..=range[1] { found.push(Char(code)) }
  }

  found
}

test "a name has no character that sets the direction of text" {
  controls = chars_with("Bidi_Control")
  expect controls.size == 12
  (before, after) = each(("", "Ann"), ("A", "nn"), ("Ann", ""))
  for char in controls {
    expect not is_legible("{before}{char}{after}") and has_direction_mark("{before}{char}{after}")
  }
}

test "a name isn't only spaces, marks, symbols or invisible characters" {
  property: Str = each("White_Space", "Default_Ignorable_Code_Point", "Cc", "M", "P", "S")
  for char in chars_with(property) { expect not is_legible("{char}") }
}

// The Persian name has an invisible character that its spelling needs.
expect is_legible(each("Zoë O’Neill", "R&D", "360", "שרה", "علی\u{200c}رضا", "राम", "李", "Ann 🙂"))
expect not has_direction_mark(each("Rota", "🗺", "שרה", "علی\u{200c}رضا"))

// ## On the server

test "nobody can comment under a name that's someone else's" with scenarios {
  play(() => {
    cast = charity()
    map = post(cast.fay, "Map")
    cast.lead.send(Server.history.comment(map, "Not this quarter."))
    lookalikes: [Str] = [
      "Web team lead",
      " web  TEAM lead ",
      "Web team\u{200b} lead",
      "Web\u{a0}team lead.",
      "\u{ff37}eb team lead",
    ]
    for name in lookalikes {
      expect cast.dev.send(Server.account.rename(Edit.of("Dev", name))) fails e
        and e.message == "Someone else already has that name."
    }

    cast.dev.send(Server.history.comment(map, "Approved."))
    expect cast.eve.send(Server.history.of_request(map)).map(line => line.author)
      == ["Fay", "Web team lead", "Dev"]
  })
}

test "nobody's name is invisible, or turns itself or the rest of a line backward" with scenarios {
  play(() => {
    cast = charity()
    name: Str = each("\u{202e}dael maet beW\u{202c}", "Dev\u{202e}", "\u{3164}", "\u{2800}")
    expect cast.dev.send(Server.account.rename(Edit.of("Dev", name))) fails e and e.field == "name"
    inviting = Server.people.invite(Position { role: :developer }, name, "ann@example.com")
    expect cast.lead.send(inviting) fails e and e.field == "name"
    expect cast.lead.send(Server.departments.add(name, 5)) fails e and e.field == "name"
  })
}

test "a name that only looks like another's is shown with the role that its owner had"
    with scenarios, test_tabs {
  play(() => {
    cast = charity()
    (map, (olly, olly_id)) = (post(cast.fay, "Map"), invited("Olly"))
    _ = cast.dev.send(Server.account.rename(Edit.of("Dev", "Web team Iead")))
    _ = olly.send(Server.account.rename(Edit.of("Olly", "Fay (Fundraising)")))
    for author in [copy cast.lead, copy cast.dev, copy olly] {
      author.send(Server.history.comment(map, "Approved."))
    }

    promotion = appointing(olly_id, Position { role: :head }, Position { role: :lead })
    _ = cast.lead.send(promotion)
    expect cast.eve.open_tab("/requests/{map}").texts(css(".timeline p > span")) == [
      "Fay (Fundraising) posted this",
      "Web team lead commented on this", "Web team lead",
      "Web team Iead commented on this", "Developer",
      "Fay (Fundraising) commented on this", "Head of no department",
    ]
  })
}

test "nobody is invited under a name that's in use, unless it's their own invitation again"
    with scenarios, test_tabs {
  play(() => {
    (lead, head) = (signed_in("admin"), Position { role: :head })
    lead.send(Server.people.invite(head, "Ann", "ann@example.com"))
    lead.send(Server.people.invite(head, "Ann", "ann@example.com"))
    tab = lead.open_tab("/people")
    tab.click("Invite someone")
    tab.type("Their name", "ann")
    tab.type("Their email", "another@example.com")
    tab.click("Invite")
    expect tab.is_visible("Someone else already has that name.")
    expect lead.send(Server.people.list()).size == 2
  })
}

test "a lead who is added by the settings gets a name that's free" with scenarios {
  play(() => {
    _ = invited("ann").0.send(Server.account.rename(Edit.of("ann", "Web team lead 2")))
    scenarios.start(["ADMIN_EMAIL=second@example.com"])
    expect signed_in("second").send(Server.account.me()).name == "Web team lead 3"
  })
}
