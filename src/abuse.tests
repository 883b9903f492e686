// Taking down what a member has written, from the page.
import calls { Edit }
import test_tabs { css }
import server/scenarios
import ./account { joined, signed_in }
import ./main { play }
import ./publishing { published }
import ./threads { started }

with scenarios, test_tabs

test "an admin can get rid of a featured thread's abusive title" {
  play(() => {
    (ann, admin) = (joined("ann"), signed_in("admin"))
    bridge = started(ann, "Bridge")
    _ = published(admin, [bridge])
    _ = ann.send(Server.threads.rename(bridge, Edit.of("Bridge", "Zebra rubbish")))
    tab = admin.open_tab("/threads/{bridge}")
    tab.click("Take down title")
    tab.click("Take it down")
    expect tab.texts(css("h1")) == ["Title removed"]
  })
}
