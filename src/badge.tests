// The "Editor" badge on a post.
import test_tabs { css }
import server/scenarios { anonymous, becomes_true }
import ./account { joined, signed_in }
import ./main { play }
import ./people { invited }
import ./posts
import ./threads { started }

with scenarios, test_tabs

test "a reader can tell the admin's post from a member's" {
  play(() => {
    ann = joined("ann")
    bridge = started(ann, "Bridge")
    _ = signed_in("admin").send(Server.posts.reply(bridge, "It's closed."))
    expect ann.open_tab("/threads/{bridge}").texts(css(".post strong, .post .badge"))
      == ["ann", "Starter", "Admin", "Editor"]
  })
}

test "the badge follows its author's role, which a visitor can't ask about" {
  play(() => {
    ((bo, id), admin) = (invited("bo"), signed_in("admin"))
    tab = joined("ann").open_tab("/threads/{started(bo, "Bridge")}")
    expect not tab.is_visible("Editor")
    admin.send(Server.people.set_role(id, :editor))
    expect becomes_true(3s, () => tab.is_visible("Editor"))
    admin.send(Server.people.set_role(id, :member))
    expect becomes_true(3s, () => not tab.is_visible("Editor"))
    expect anonymous().send(Server.account.editor_ids()) fails e and e.kind is :signed_out
  })
}
