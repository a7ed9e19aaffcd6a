import test_tabs { css, open_tab }
import server/scenarios { anonymous, checkpoint }
import ./logins { invited, sign_in_by_form }
import ./main { play }

test "signing in takes the right password, which its owner can change" with scenarios, test_tabs {
  play(() => {
    (_, tab) = (invited("ann"), open_tab("/"))
    sign_in_by_form(tab, "ann", "a-wrong-one")
    expect tab.is_visible("Those details don't match an account.")
    sign_in_by_form(tab, "ann", "a-password")
    tab.visit("/account")
    tab.type("Current password", "a-password")
    tab.type("New password", "another-password")
    tab.click("Change password")
    expect tab.is_visible("Your password has been changed.")
  })
}

test "a visitor is told to ask for an invitation, and can't join without one"
    with scenarios, test_tabs {
  play(() => {
    (tab, since) = (open_tab("/"), checkpoint())
    expect tab.is_visible("New here? Ask the web team's lead for an invitation.")
    expect tab.texts(css("button, a")) == ["Sign in", "Forgot your password?"]

    code: Text? = each(none, "", "k7qm-2x9d-ht4b")
    joining = Server.account.join("Ann", "ann@example.com", "a-password", code)
    expect anonymous().post_call(joining).status() == 403
    expect anonymous().send(joining) fails e and e.message == "You need an invitation to join."
    scenarios.wait(1m)
    expect since.outgoing_calls("MAIL").is_empty()
    expect anonymous().send(Server.account.sign_in("ann@example.com", "a-password")) fails _
  })
}

test "someone changes their own name, to one that nobody else has" with scenarios, test_tabs {
  play(() => {
    tab = invited("ann").0.open_tab("/account")
    tab.type("Your name", "Web team lead")
    tab.click("Save name")
    expect tab.is_visible("Someone else already has that name.")
    tab.type("Your name", "Ann Okafor")
    tab.click("Save name")
    expect tab.has_text(css(".whoami"), "Ann Okafor")
  })
}
