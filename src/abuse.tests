// Taking down what a member has written, from the page.
import calls { Edit }
import test_tabs { BrowserTab, css }
import server/scenarios { TestClient, stored_rows }
import ./account { joined, signed_in }
import ./desk { wait_for_desk }
import ./main { is_saved, play }
import ./outcomes { record_outcome }
import ./people { editor }
import ./publishing { published }
import ./threads { started }

with scenarios, test_tabs

test "an admin can get rid of a featured thread's abusive title" {
  play(() => {
    (ann, admin) = (joined("ann"), signed_in("admin"))
    bridge = started(ann, "Bridge")
    _ = published(admin, [bridge])
    _ = ann.send(Server.threads.rename(bridge, Edit.of("Bridge", "Zebra rubbish")))
    tab = admin.open_tab("/threads/{bridge}")
    tab.click("Take down title")
    tab.click("Take it down")
    expect tab.texts(css("h1")) == ["Title removed"]
  })
}

// Every kind of words that a member can show to others, apart from a post, which an editor removes.
table Words   | stand_in: Str {
  title       | "Title removed"
  first_note  | "Note removed"
  latest_note | "Note removed"
  name        | "Name removed"
}

// Ann's thread is featured, and she then puts "Zebra" in one place. Returns the thread's id.
fn abused_thread(ann: TestClient, ed: TestClient, words: Words) -> Text {
  id = started(ann, "Bridge")
  _ = published(ed, [id])
  record_outcome(ann, id, :fell_through, if words == :first_note { "Zebra" } else { "No money." })
  record_outcome(ann, id, :resolved, if words == :latest_note { "Zebra" } else { "Mended." })
  match words {
    :title => _ = ann.send(Server.threads.rename(id, Edit.of("Bridge", "Zebra")))
    :name => _ = ann.send(Server.account.rename(Edit.of("ann", "Zebra")))
    else => {}
  }

  id
}

// Returns a tab that's asking its editor to confirm.
fn begin_taking_down(ed: TestClient, thread_id: Str, words: Words) -> BrowserTab {
  tab = ed.open_tab(if words == :name { "/people" } else { "/threads/{thread_id}" })
  tab.click(match words {
    :title => "Take down title"
    :first_note => "Take down note 1"
    :latest_note => "Take down note 2"
    :name => "Take down name of ann@example.com"
  })

  tab
}

test "an editor can take down any of a member's words, which are then nowhere to be read" {
  set_time_limit(2m)
  play(() => {
    (ann, ed, words) = (joined("ann"), editor("ed"), Words.all[each(0..Words.all.size)])
    id = abused_thread(ann, ed, words)
    tab = begin_taking_down(ed, id, words)
    expect is_saved("Zebra", in_stets_tables_too: false)
    tab.click("Take it down")
    expect tab.is_visible(words.stand_in) and not is_saved("Zebra", in_stets_tables_too: false)
    for address in ["/forum", "/threads/{id}", "/desk", "/desk/preview", "/people"] {
      tab.visit(address)
      expect not tab.screen().contains("Zebra")
    }
  })
}

test "nothing is taken down if its editor doesn't confirm, and a member isn't offered it" {
  play(() => {
    (ann, ed, words) = (joined("ann"), editor("ed"), Words.all[each(0..Words.all.size)])
    id = abused_thread(ann, ed, words)
    begin_taking_down(ed, id, words).click("Cancel")
    screen = ann.open_tab("/threads/{id}").screen()
    expect screen.contains("Zebra") and not screen.contains("Take down")
  })
}

test "a title or a name that changes while its editor is confirming stays up" {
  play(() => {
    (ann, ed, words) = (joined("ann"), editor("ed"), each(Words.title, :name))
    id = abused_thread(ann, ed, words)
    tab = begin_taking_down(ed, id, words)
    if words == :title {
      _ = ann.send(Server.threads.rename(id, Edit.of("Zebra", "Bridget")))
    } else {
      _ = ann.send(Server.account.rename(Edit.of("Zebra", "Bridget")))
    }

    if each(false, true) { wait_for_desk() }
    tab.click("Take it down")
    expect tab.screen().contains("changed")
    screen = ann.open_tab("/threads/{id}").screen()
    expect screen.contains("Bridget") and not screen.contains(words.stand_in)
  })
}

test "a note that arrives while an editor is confirming isn't taken down in place of theirs" {
  play(() => {
    (ann, ed) = (joined("ann"), editor("ed"))
    id = abused_thread(ann, ed, :latest_note)
    tab = begin_taking_down(ed, id, :latest_note)
    record_outcome(ann, id, :open, "Closed again.")
    wait_for_desk()
    tab.click("Take it down")
    expect tab.texts(css(".outcome .verdict, .outcome .typed"))
      == ["Open", "Closed again.", "Resolved", "Note removed", "Fell through", "No money."]
    tab.visit("/desk")
    expect tab.is_visible("Note removed (ann, Mar 1)")
  })
}

test "an open desk stops offering a title as a headline once it's taken down" {
  play(() => {
    ed = editor("ed")
    id = abused_thread(joined("ann"), ed, :title)
    desk_tab = ed.open_tab("/desk")
    begin_taking_down(signed_in("admin"), id, :title).click("Take it down")
    wait_for_desk()
    expect desk_tab.value("Headline for Title removed") == "Title removed"
  })
}
