import calls { Edit }
import tasks
import test_tabs { BrowserTab, css }
import server/scenarios { TestClient, anonymous, wait }
import ./account { joined, signed_in }
import ./desk { wait_for_desk }
import ./digest
import ./drafting { desk_of }
import ./forum
import ./main { is_saved, play }
import ./outcomes { ShownOutcome, record_outcome }
import ./people { editor, invited }
import ./posts
import ./publishing { prepare, published, summary }
import ./roles { Role }
import ./suggestions
import ./takedowns
import ./threads { started }

with scenarios

test "only an editor takes down a title, which no search then finds, and its starter picks another" {
  play(() => {
    (ann, bo, ed) = (joined("ann"), joined("bo"), editor("ed"))
    id = started(ann, "Old bridge")
    first = published(ed, [id])
    _ = ann.send(Server.threads.rename(id, Edit.of("Old bridge", "Zebra rubbish")))
    taking_down = Server.takedowns.title(id, Seen.of("Zebra rubbish"))
    for member in [ann, bo] {
      expect member.send(taking_down) fails e and e.kind is :forbidden
    }

    ed.send(taking_down)
    expect bo.send(Server.forum.list()).threads.map(it => it.title) == ["Title removed"]
    expect bo.send(Server.forum.list(:everything, "zebra")).threads.is_empty()
    expect ed.send(Server.suggestions.find("zebra")).threads.is_empty()
    expect anonymous().send(Server.digest.read_issue(1)).contents == first

    _ = ann.send(Server.threads.rename(id, Edit.of("Title removed", "Bridge")))
    expect ed.send(taking_down) fails e and e.code == "changed_elsewhere"
    expect bo.send(Server.threads.one(id)).title == "Bridge"
  })
}

test "a headline that an editor has saved stays, though its thread's title is taken down" {
  play(() => {
    ed = editor("ed")
    id = started(joined("ann"), "Zebra")
    _ = prepare(ed, [id])
    ed.send(Server.takedowns.title(id, Seen.of("Zebra")))
    entry = copy desk_of(ed).picks[0]
    expect entry.title == "Title removed" and entry.wording?.headline == "Zebra"
    expect entry.progress == :ready
  })
}

test "if a title is renamed and taken down at once, just one of those is saved" {
  play(() => {
    (ann, ed) = (joined("ann"), editor("ed"))
    (id, late) = (started(ann, "Zebra"), each(0, 1))
    replies = tasks.map_index(2, i => {
      if i == late { wait(1ms) }
      if i == 0 {
        return ann.post_call(Server.threads.rename(id, Edit.of("Zebra", "Bridge")))
      }

      ed.post_call(Server.takedowns.title(id, Seen.of("Zebra")))
    })

    saved = copy ann.send(Server.threads.one(id)).title
    expect saved != "Zebra"
    expect replies.map(it => it.status() == 200) == [saved == "Bridge", saved == "Title removed"]
  })
}

test "taking down a note neither settles a follow-up nor owes one, and its line stays ready" {
  play(() => {
    (ann, ed) = (joined("ann"), editor("ed"))
    id = started(ann, "Bridge")
    _ = published(ed, [id])
    record_outcome(ann, id, :resolved, "Zebra")
    (outcome, preview) = (copy ann.send(Server.threads.one(id)).outcomes[0], prepare(ed))
    wait(1h)

    (taking_down, is_early) = (Server.takedowns.note(id, 0, Seen.of("Zebra")), each(true, false))
    expect ann.send(taking_down) fails e and e.kind is :forbidden
    left = ShownOutcome { ..outcome, note: "Note removed" }
    if is_early {
      ed.send(taking_down)
      [entry] = desk_of(ed).follow_ups else panic("it's still owed")
      expect entry.progress == :ready and entry.untold == [left]
    }

    ed.send(Server.publishing.publish(preview))
    if not is_early { ed.send(taking_down) }
    expect ann.send(Server.threads.one(id)).outcomes == [left]
    expect summary(ann.send(Server.digest.read_issue(2)).contents) == ["Bridge: open > resolved"]
    expect desk_of(ed).follow_ups.is_empty()
  })
}

test "a note isn't taken down unless it's the one that its editor saw" {
  play(() => {
    ed = editor("ed")
    id = started(ed, "Bridge")
    for words in ["Mended.", "Zebra"] { record_outcome(ed, id, :resolved, words) }
    expect ed.send(Server.takedowns.note(id, 0, Seen.of("Zebra"))) fails e
      and e.code == "changed_elsewhere"
    expect ed.send(Server.takedowns.note(id, each(-1, 2), Seen.of("Zebra"))) fails e
      and e.kind is :not_found
  })
}

test "two members' names are taken down, and each picks another" {
  play(() => {
    (ed, members) = (editor("ed"), [invited("ann"), invited("bo")])
    for (member, user_id) in members {
      id = started(member, "Bridge")
      ed.send(Server.takedowns.name(user_id, Seen.of(Text(member.send(Server.account.my_name())))))
      expect ed.send(Server.posts.page(id)).posts[0].author == "Name removed"
      expect ed.send(Server.threads.one(id)).starter == "Name removed"
    }

    expect ed.send(Server.people.list()).map(it => it.name)
      == ["Admin", "ed", "Name removed", "Name removed"]
    for i, (member, _) in members {
      _ = member.send(Server.account.rename(Edit.of("Name removed", "Member {i}")))
    }

    expect ed.send(Server.takedowns.name(members[0].1, Seen.of("ann"))) fails e
      and e.code == "changed_elsewhere"
    expect ed.send(Server.takedowns.name("nobody", Seen.of(""))) fails e and e.kind is :not_found
  })
}

test "someone can take down a name just if they may disable its owner" {
  play(() => {
    (role, other_role) = (Role.all[each(0..3)], Role.all[each(0..3)])
    ((ann, ann_id), (_, bo_id)) = (invited("ann", role), invited("bo", other_role))
    expect ann.send(Server.takedowns.name(ann_id, Seen.of("ann"))) fails e and e.kind is :forbidden
    status = if (role, other_role) is (:admin, _) | (:editor, :member) { 200 } else { 403 }
    expect ann.post_call(Server.takedowns.name(bo_id, Seen.of("bo"))).status() == status
    expect ann.post_call(Server.people.set_disabled(bo_id, true)).status() == status
  })
}

test "an issue keeps its signature when its editor's name is taken down" {
  play(() => {
    (ed, id) = invited("ed", :editor)
    _ = published(ed, [started(ed, "Bridge")])
    signed_in("admin").send(Server.takedowns.name(id, Seen.of("ed")))
    expect anonymous().send(Server.digest.read_issue(1)).contents.editor == "ed"
  })
}

// ## From the page

test "an admin can get rid of a featured thread's abusive title" with test_tabs {
  play(() => {
    (ann, admin) = (joined("ann"), signed_in("admin"))
    bridge = started(ann, "Bridge")
    _ = published(admin, [bridge])
    _ = ann.send(Server.threads.rename(bridge, Edit.of("Bridge", "Zebra rubbish")))
    tab = admin.open_tab("/threads/{bridge}")
    tab.click("Take down title")
    tab.click("Take it down")
    expect tab.texts(css("h1")) == ["Title removed"]
  })
}

// Every kind of words that a member can show to others, apart from a post, which an editor removes.
table Words   | stand_in: Str {
  title       | "Title removed"
  first_note  | "Note removed"
  latest_note | "Note removed"
  name        | "Name removed"
}

// Ann's thread is featured, and she then puts "Zebra" in one place. Returns the thread's id.
fn abused_thread(ann: TestClient, ed: TestClient, words: Words) -> Text {
  id = started(ann, "Bridge")
  _ = published(ed, [id])
  record_outcome(ann, id, :fell_through, if words == :first_note { "Zebra" } else { "No money." })
  record_outcome(ann, id, :resolved, if words == :latest_note { "Zebra" } else { "Mended." })
  match words {
    :title => _ = ann.send(Server.threads.rename(id, Edit.of("Bridge", "Zebra")))
    :name => _ = ann.send(Server.account.rename(Edit.of("ann", "Zebra")))
    else => {}
  }

  id
}

// Returns a tab that's asking its editor to confirm.
fn begin_taking_down(ed: TestClient, thread_id: Str, words: Words) -> BrowserTab {
  tab = ed.open_tab(if words == :name { "/people" } else { "/threads/{thread_id}" })
  tab.click(match words {
    :title => "Take down title"
    :first_note => "Take down note 1"
    :latest_note => "Take down note 2"
    :name => "Take down name of ann@example.com"
  })

  tab
}

test "an editor can take down any of a member's words, which are then nowhere to be read"
    with test_tabs {
  set_time_limit(2m)
  play(() => {
    (ann, ed, words) = (joined("ann"), editor("ed"), Words.all[each(0..Words.all.size)])
    id = abused_thread(ann, ed, words)
    tab = begin_taking_down(ed, id, words)
    expect is_saved("Zebra", in_stets_tables_too: false)
    tab.click("Take it down")
    expect tab.is_visible(words.stand_in) and not is_saved("Zebra", in_stets_tables_too: false)
    for address in ["/forum", "/threads/{id}", "/desk", "/desk/preview", "/people"] {
      tab.visit(address)
      expect not tab.screen().contains("Zebra")
    }
  })
}

test "nothing is taken down if its editor doesn't confirm, and a member isn't offered it"
    with test_tabs {
  play(() => {
    (ann, ed, words) = (joined("ann"), editor("ed"), Words.all[each(0..Words.all.size)])
    id = abused_thread(ann, ed, words)
    begin_taking_down(ed, id, words).click("Cancel")
    screen = ann.open_tab("/threads/{id}").screen()
    expect screen.contains("Zebra") and not screen.contains("Take down")
  })
}

test "a title or a name that changes while its editor is confirming stays up" with test_tabs {
  play(() => {
    (ann, ed, words) = (joined("ann"), editor("ed"), each(Words.title, :name))
    id = abused_thread(ann, ed, words)
    tab = begin_taking_down(ed, id, words)
    if words == :title {
      _ = ann.send(Server.threads.rename(id, Edit.of("Zebra", "Bridget")))
    } else {
      _ = ann.send(Server.account.rename(Edit.of("Zebra", "Bridget")))
    }

    if each(false, true) { wait_for_desk() }
    tab.click("Take it down")
    expect tab.screen().contains("changed")
    screen = ann.open_tab("/threads/{id}").screen()
    expect screen.contains("Bridget") and not screen.contains(words.stand_in)
  })
}

test "a note that arrives while an editor is confirming isn't taken down in place of theirs"
    with test_tabs {
  play(() => {
    (ann, ed) = (joined("ann"), editor("ed"))
    id = abused_thread(ann, ed, :latest_note)
    tab = begin_taking_down(ed, id, :latest_note)
    record_outcome(ann, id, :open, "Closed again.")
    wait_for_desk()
    tab.click("Take it down")
    expect tab.texts(css(".outcome .verdict, .outcome .typed"))
      == ["Open", "Closed again.", "Resolved", "Note removed", "Fell through", "No money."]
    tab.visit("/desk")
    expect tab.is_visible("Note removed (ann, Mar 1)")
  })
}

test "an open desk stops offering a title as a headline once it's taken down" with test_tabs {
  play(() => {
    ed = editor("ed")
    id = abused_thread(joined("ann"), ed, :title)
    desk_tab = ed.open_tab("/desk")
    begin_taking_down(signed_in("admin"), id, :title).click("Take it down")
    wait_for_desk()
    expect desk_tab.value("Headline for Title removed") == "Title removed"
  })
}
