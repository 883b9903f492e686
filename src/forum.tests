import test_tabs { css, open_tab }
import server/scenarios { anonymous }
import ./account { join_by_form, joined }
import ./main { play }
import ./threads { started }

with scenarios

test "a visitor joins to read the forum, and signing out clears every tab" with test_tabs {
  play(() => {
    _ = started(joined("ann"), "The bridge")
    expect anonymous().send(Server.forum.list()) fails e and e.kind is :signed_out

    tab = open_tab("/forum")
    expect not tab.is_visible("The bridge")
    join_by_form(tab, "bo")
    expect tab.texts(css(".thread-title")) == ["The bridge"]

    other = open_tab("/forum")
    other.click("Account menu")
    other.click("Sign out")
    expect tab.is_visible("Create an account") and not tab.is_visible("The bridge")
  })
}
