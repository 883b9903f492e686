// Nobody passes as someone else.
import calls { Edit }
import tasks
import test_tabs { css, open_tab }
import server/scenarios { anonymous, becomes_true, checkpoint, start }
import ../share/joining { anyone_may_join }
import ./account { joined, signed_in }
import ./labels { Route, save_by }
import ./mailbox { mailed_code }
import ./main { play }
import ./people { invited }
import ./posts
import ./threads { started }

with scenarios

test "a member can't take the admin's name" {
  play(() => {
    expect joined("ann").send(Server.account.rename(Edit.of("ann", "Admin"))) fails e
      and e.kind is :invalid
  })
}

const taken = "Someone else already has that name."

type Standing = active | disabled | only_invited

test "no route gives out another account's name, even a disabled or an invited one's" {
  set_time_limit(2m)
  play(() => {
    admin = signed_in("admin")
    standing = each(Standing.active, :disabled, :only_invited)
    if standing == :only_invited {
      admin.send(Server.people.invite("Ann Lee", "lee@example.com", :member))
    } else {
      (lee, id) = invited("lee")
      _ = lee.send(Server.account.rename(Edit.of("lee", "Ann Lee")))
      admin.send(Server.people.set_disabled(id, standing == :disabled))
    }

    (route, everyone) =
      (each(Route.join, :invite, :rename_account), admin.send(Server.people.list()))
    name = each("ann  LEE", "Ann\u{a0}Lee", "Ann Lee\u{200b}", "Ann Leeds")
    if name == "Ann Leeds" { return save_by(route, name) }
    expect save_by(route, name) fails e and e.message == taken
    expect admin.send(Server.people.list()) == everyone
  })
}

const hidden = "A name can't have hidden characters, such as blanks or direction marks."

test "no route gives out a name that only unseen characters or a Turkish I tell from another" {
  set_time_limit(2m)
  play(() => {
    admin = signed_in("admin")
    for i, name in ["Ann Lee", "Işık", "Ali"] {
      admin.send(Server.people.invite(name, "member{i}@example.com", :member))
    }

    route = each(Route.join, :invite, :rename_account)
    if route == :rename_account {
      _ = admin.send(Server.account.rename(Edit.of("Admin", "Margaret")))
      admin.send(Server.people.invite("Admin", "other@example.com", :member))
    }

    for (name, reason) in [
      ("Admin\u{fffc}", taken),
      ("\u{202e}nimdA", hidden),
      ("Ann\u{2800}Le\u{1160}e", taken),
      ("IŞIK", taken),
      ("ALİ", taken),
    ] {
      expect save_by(route, name) fails e and e.message == reason
    }
  })
}

test "names in any language work, and Işık can respell theirs in capitals" {
  play(() => {
    ann = joined("ann")
    _ = joined("lee").send(Server.account.rename(Edit.of("lee", "Ann Lee")))
    for name in ["Ann Leeds", "דנה לוי", "김민수", "علی\u{200c}رضا", "Işık", "IŞIK"] {
      was = ann.send(Server.account.my_name())
      expect ann.send(Server.account.rename(Edit.of(was, name))) == name
    }
  })
}

test "someone can respell their name, and it's free once they've left it" {
  play(() => {
    (ann, bo) = (joined("ann"), joined("bo"))
    _ = ann.send(Server.account.rename(Edit.of("ann", "Ann Lee")))
    _ = ann.send(Server.account.rename(Edit.of("Ann Lee", "ANN LEE")))
    _ = ann.send(Server.account.rename(Edit.of("ANN LEE", "Ann B")))
    expect bo.send(Server.account.rename(Edit.of("bo", "Ann Lee"))) == "Ann Lee"
  })
}

test "an invitation can be sent again under its name or a new one, which is free once it's withdrawn" {
  play(() => {
    admin = signed_in("admin")
    for name in ["an", "ann", "ann"] {
      admin.send(Server.people.invite(name, "lee@example.com", :member))
    }

    admin.send(Server.people.withdraw(admin.send(Server.people.list())[1].id))
    expect joined("ann").send(Server.account.my_name()) == "ann"
  })
}

test "if several people ask for a name at once, one gets it" {
  play(() => {
    names = ["ann", "bo", "cy"]
    members = names.map(name => joined(name))
    replies =
      tasks.map_index(3, i => members[i].post_call(Server.account.rename(Edit.of(names[i], "Lee"))))
    expect replies.count(it => it.status() == 200) == 1
    expect replies.count(it => it.contains(taken)) == 2
  })
}

test "someone whose name is refused as they join picks another, with the same code" with test_tabs {
  if not anyone_may_join { return }
  play(() => {
    (tab, since) = (open_tab("/account"), checkpoint())
    tab.click("Create an account")
    tab.type("Email", "ann@example.com")
    tab.type("Name", "admin")
    tab.type("Password", "a-password")
    tab.click("Join")
    tab.type("Code", mailed_code("ann", since))
    tab.click("Join")
    expect tab.is_visible(taken)
    tab.type("Name", "Ann")
    tab.click("Join")
    expect tab.value("Your name") == "Ann"

    tab.type("Your name", "Admin")
    tab.click("Change name")
    expect tab.is_visible(taken)
  })
}

test "a reader can tell the admin's post from a member's" with test_tabs {
  play(() => {
    ann = joined("ann")
    bridge = started(ann, "Bridge")
    _ = signed_in("admin").send(Server.posts.reply(bridge, "It's closed."))
    expect ann.open_tab("/threads/{bridge}").texts(css(".post strong, .post .badge"))
      == ["ann", "Starter", "Admin", "Editor"]
  })
}

test "the badge follows its author's role, which a visitor can't ask about" with test_tabs {
  play(() => {
    ((bo, id), admin) = (invited("bo"), signed_in("admin"))
    tab = joined("ann").open_tab("/threads/{started(bo, "Bridge")}")
    expect not tab.is_visible("Editor")
    admin.send(Server.people.set_role(id, :editor))
    expect becomes_true(3s, () => tab.is_visible("Editor"))
    admin.send(Server.people.set_role(id, :member))
    expect becomes_true(3s, () => not tab.is_visible("Editor"))
    expect anonymous().send(Server.account.editor_ids()) fails e and e.kind is :signed_out
  })
}

test "an admin is added though a member is called Admin, and only the admin has the badge"
    with test_tabs {
  play(() => {
    _ = signed_in("admin").send(Server.account.rename(Edit.of("Admin", "Margaret")))
    _ = joined("ann").send(Server.account.rename(Edit.of("ann", "Admin")))
    start(["ADMIN_EMAIL=owner@example.com"])
    (ann, owner) = (signed_in("ann"), signed_in("owner"))
    bridge = started(ann, "Bridge")
    _ = owner.send(Server.posts.reply(bridge, "It's closed."))
    expect ann.open_tab("/threads/{bridge}").texts(css(".post strong, .post .badge"))
      == ["Admin", "Starter", "Admin", "Editor"]

    _ = ann.send(Server.account.rename(Edit.of("Admin", "ADMIN")))
    _ = ann.send(Server.account.rename(Edit.of("ADMIN", "Ann")))
    expect ann.send(Server.account.rename(Edit.of("Ann", "Admin"))) fails e and e.message == taken
  })
}
