// Nobody passes as someone else.
import calls { Edit }
import test_tabs { css }
import server/scenarios
import ./account { joined, signed_in }
import ./main { play }
import ./posts
import ./threads { started }

with scenarios

test "a member can't take the admin's name" {
  play(() => {
    expect joined("ann").send(Server.account.rename(Edit.of("ann", "Admin"))) fails e
      and e.kind is :invalid
  })
}

test "a reader can tell the admin's post from a member's" with test_tabs {
  play(() => {
    ann = joined("ann")
    bridge = started(ann, "Bridge")
    _ = signed_in("admin").send(Server.posts.reply(bridge, "It's closed."))
    expect ann.open_tab("/threads/{bridge}").texts(css(".post strong, .post .badge"))
      == ["ann", "Starter", "Admin", "Editor"]
  })
}
