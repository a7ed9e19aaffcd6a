// The web team's overview, which draws on the schedule, the board and the departments.
import test_tabs { css }
import server/scenarios
import ./busy_board { busy_board }
import ./logins { invited, signed_in }
import ./main { play }

with scenarios

test "the web team's overview has what's to be priced and built" with test_tabs {
  play(() => {
    tab = busy_board().0.dev.open_tab("/")

    // The badges, expenses and preferences cost 3, 6 and 8. Of 77 days, 52 have been pledged.
    expect tab.texts(css(".stats dd")) == ["2", "4", "17 days", "25 days"]
    expect tab.texts(css("#unpriced h3")) == ["Write-to-your-MP tool", "Silent auction by phone"]
    expect tab.texts(css("#in-hand h3"))
      == ["Print name badges from the guest list", "Volunteer expense claims"]
    tab.click("Start building Volunteer expense claims")
    latest = tab.texts(css("#recent .sentence"))
    expect latest.size == 8 and latest[0] == "Devika started building “Volunteer expense claims”"
  })
}

test "a new board tells its lead how to begin, and a head with no department why she can't"
    with test_tabs {
  play(() => {
    tab = signed_in("admin").open_tab("/")
    expect tab.is_visible("Set up the board")
    expect tab.texts(css(".stats dd")) == ["0", "0", "0 days", "0 days"]

    other = invited("Olly").0.open_tab("/")
    expect other.has_text(css(".alert"), "You can read and comment.")
    expect not other.is_visible("Set up the board") and not other.is_visible("People")
  })
}
