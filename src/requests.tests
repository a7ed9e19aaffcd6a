import test_tabs { css }
import server/scenarios { anonymous }
import ./charity { charity, details, post }
import ./logins { invited }
import ./main { play }

with scenarios

test "a head posts a request, rewords it, and everyone sees it on the board" with test_tabs {
  play(() => {
    cast = charity()
    (tab, other) = (cast.fay.open_tab("/requests"), cast.eve.open_tab("/requests"))
    expect other.is_visible("Nothing is waiting for a price.")
    tab.click("Post a request")
    tab.type("Title", "Donor map")
    tab.type("What do you need, and why?", " ")
    tab.click("Post request")
    expect tab.is_visible("Say what you need, in up to 4,000 characters.")
    tab.type("What do you need, and why?", "To see where our donors live.")
    tab.click("Post request")
    expect tab.texts(css("h1")) == ["Donor map"]

    tab.click("Reword")
    tab.type("Title", "Supporter map")
    tab.click("Save")
    expect tab.texts(css("h1")) == ["Supporter map"]
    expect scenarios.becomes_true(15s, () => other.texts(css("h3")) == ["Supporter map"])
    other.click("Supporter map")
    expect other.is_visible("To see where our donors live.") and not other.is_visible("Reword")
  })
}

test "a rewording is only recorded if it changes something" with test_tabs {
  play(() => {
    fay = charity(events_days: 20).fay
    tab = fay.open_tab("/requests/{post(fay, "Map")}")
    tab.click("Reword")
    tab.click("Save")
    expect tab.count(css("dialog")) == 0
    expect tab.texts(css(".sentence")) == ["Fay (Fundraising) posted this"]

    tab.click("Reword")
    tab.type("Title", "Supporter map")
    tab.click("Save")
    expect tab.texts(css(".sentence"))
      == ["Fay (Fundraising) posted this", "Fay (Fundraising) reworded this"]
  })
}

test "only the head of a department can post" {
  play(() => {
    cast = charity()
    for client in [copy cast.lead, copy cast.dev, invited("Olly").0] {
      expect post(client, "Map") fails e
        and e.message == "Only the head of a department can do that."
    }

    expect post(anonymous(), "Map") fails e and e.kind is :signed_out
  })
}

test "only the department that posted a request can reword it" {
  play(() => {
    cast = charity()
    id = post(cast.fay, "Map")
    shown = details(cast.fay, id).brief.wording
    rewording = Server.requests.reword(id, Edit.of(shown, Wording { ..shown, title: "Mine" }))
    for client in [copy cast.lead, copy cast.dev, copy cast.eve] {
      expect client.send(rewording) fails e and e.kind is :forbidden
    }
  })
}

test "a link to a request that doesn't exist says so" with test_tabs {
  play(() => {
    expect charity().eve.open_tab("/requests/nothing").is_visible("There's no such request.")
  })
}

test "a title can't turn the sentence that quotes it backward, but can be in Arabic" {
  play(() => {
    fay = charity().fay
    expect post(fay, "Rota\u{202e}") fails e and e.field == "title"
    id = post(fay, "جدول المتطوعين")
    shown = details(fay, id).brief.wording
    rewording = Edit.of(shown, Wording { ..shown, title: "Rota\u{202e}" })
    expect fay.send(Server.requests.reword(id, rewording)) fails e and e.field == "title"
    expect details(fay, id).card.title == "جدول المتطوعين"
  })
}
