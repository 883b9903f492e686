import test_tabs { css, open_tab }
import server/scenarios { anonymous, wait }
import ../share/joining { anyone_may_join }
import ./account { join_by_form, joined }
import ./main { play }
import ./threads { started }
import ./posts

with scenarios

test "a visitor joins to read the forum, and signing out clears every tab" with test_tabs {
  play(() => {
    _ = started(joined("ann"), "The bridge")
    expect anonymous().send(Server.forum.list()) fails e and e.kind is :signed_out

    tab = open_tab("/forum")
    expect not tab.is_visible("The bridge")
    join_by_form(tab, "bo")
    expect tab.texts(css(".thread-title")) == ["The bridge"]

    other = open_tab("/forum")
    other.click("Account menu")
    other.click("Sign out")
    expect tab.is_visible("Sign in") and not tab.is_visible("The bridge")
    expect tab.is_visible("Create an account") == anyone_may_join
  })
}

test "the forum lists the latest activity first, and can be narrowed" with test_tabs {
  play(() => {
    (ann, bo) = (joined("ann"), joined("bo"))
    tab = ann.open_tab("/forum")
    expect tab.is_visible("Nobody has started a thread yet.")

    bridge = started(ann, "The old bridge")
    _ = started(bo, "The old café")
    wait(2m)
    _ = bo.send(Server.posts.reply(bridge, "It's closed."))
    wait(70s)
    tab.reload()
    expect tab.texts(css(".thread-title")) == ["The old bridge", "The old café"]
    expect tab.texts(css("li small"))
      == ["ann · 2 posts · 1 minute ago", "bo · 1 post · 3 minutes ago"]

    tab.type("Search titles", "CAFE old")
    wait(1s)
    expect tab.texts(css(".thread-title")) == ["The old café"]
    tab.click("Started by me")
    expect tab.is_visible("No threads match.")
    tab.type("Search titles", "")
    wait(1s)
    expect tab.texts(css(".thread-title")) == ["The old bridge"]
  })
}

test "the second page of threads starts where the first one ends" with test_tabs {
  play(() => {
    ann = joined("ann")
    for number in 1..=32 { _ = started(ann, "Thread {number}") }
    tab = ann.open_tab("/forum")
    expect tab.count(css(".thread-title")) == 30
    tab.click("Older threads")
    expect tab.texts(css(".thread-title")) == ["Thread 2", "Thread 1"]
  })
}

test "a link with too long a search in it still opens the forum" with test_tabs {
  play(() => {
    ann = joined("ann")
    _ = started(ann, "The bridge")
    expect ann.open_tab("/forum?search={"a".repeat(120)}").is_visible("No threads match.")
    expect ann.open_tab("/forum?search={"a".repeat(121)}").is_visible("The bridge")
  })
}

test "a search's words can be parted by any kind of space" {
  space = each(" ", "\u{a0}", "\u{3000}")
  expect has_words("古い橋の修理", words_of("修理{space}橋"))
    and not has_words("古い橋の修理", words_of("修理{space}川"))
}
