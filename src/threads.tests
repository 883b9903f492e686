import test_tabs { css }
import server/scenarios { TestClient, becomes_true }
import ./account { joined }
import ./desk { wait_for_desk }
import ./main { play }
import ./outcomes { record_outcome }
import ./people { editor }
import ./threads
import ./forum

with scenarios

// Starts a thread, and returns its id.
pub fn started(member: TestClient, title: Title) -> Text {
  member.send(Server.threads.start(title, "What does everyone think?"))
}

test "a member starts a thread, and sees another's reply arrive" with test_tabs {
  play(() => {
    ann = joined("ann").open_tab("/forum")
    ann.click("Start a thread")
    ann.type("Title", " ")
    ann.type("First post", "It's closed.")
    ann.click("Start the thread")
    expect ann.is_visible("Enter a title of up to 120 characters.")
    ann.type("Title", "The bridge")
    ann.click("Start the thread")
    expect ann.is_visible("Started by ann on March 1, 2027")

    bo = joined("bo").open_tab("/forum")
    bo.click("The bridge")
    bo.type("Your reply", "Since when?")
    bo.click("Post reply")
    expect bo.value("Your reply") == ""
    expect becomes_true(2s, () => ann.texts(css(".post .typed")) == ["It's closed.", "Since when?"])
    expect ann.texts(css(".post strong, .post .badge")) == ["ann", "Starter", "bo"]
  })
}

test "a title that's only a zero-width space is refused" with test_tabs {
  play(() => {
    tab = joined("ann").open_tab("/forum/new")
    tab.type("Title", "\u{200b}")
    tab.type("First post", "Cheap watches.")
    tab.click("Start the thread")
    expect tab.is_visible("A name or a title needs something that people can see.")
  })
}

test "only its starter renames a thread" with test_tabs {
  play(() => {
    (ann, ed) = (joined("ann"), editor("ed"))
    bridge = started(ann, "The brige")
    expect not ed.open_tab("/threads/{bridge}").is_visible("Rename")
    expect ed.send(Server.threads.rename(bridge, Edit.of("The brige", "Mine"))) fails e
      and e.message == "Only the person who started this thread can do that."

    tab = ann.open_tab("/threads/{bridge}")
    tab.click("Rename")
    tab.type("Title", "The bridge")
    tab.click("Save")
    expect tab.texts(css("h1")) == ["The bridge"]
  })
}

test "only an editor deletes a thread, and not if it has grown since they looked" with test_tabs {
  play(() => {
    (ann, ed) = (joined("ann"), editor("ed"))
    spam = started(ann, "Cheap watches")
    deletion = Server.threads.delete(spam, Seen.of(0))
    expect not ann.open_tab("/threads/{spam}").is_visible("Delete thread")
    expect ann.send(deletion) fails e and e.message == "Only an editor can delete a thread."
    _ = ann.send(Server.posts.reply(spam, "Really cheap."))
    expect ed.send(deletion) fails e and e.code == "changed_elsewhere"

    tab = ed.open_tab("/threads/{spam}")
    tab.click("Delete thread")
    expect tab.is_visible("That removes 2 posts, and can't be undone.")
    tab.click("Delete it")
    expect tab.is_visible("Nobody has started a thread yet.")
    expect ann.send(Server.posts.page(spam)) fails e and e.kind is :not_found
  })
}

test "deleting a thread doesn't destroy an outcome that its editor hasn't seen" with test_tabs {
  play(() => {
    ann = joined("ann")
    bridge = started(ann, "The bridge")
    tab = editor("ed").open_tab("/threads/{bridge}")
    tab.click("Delete thread")
    record_outcome(ann, bridge, :resolved, "It's mended.")
    wait_for_desk()
    tab.click("Delete it")
    expect tab.is_visible("It's mended.")

    tab.click("Delete thread")
    tab.click("Delete it")
    expect tab.is_visible("Nobody has started a thread yet.")
  })
}

type Activity = reply | reword | remove_post | rename | record

// `words` have to be new each time. A member who has no post to change writes one.
fn take_part(starter: TestClient, id: Str, activity: Activity, words: Str) {
  last = copy starter.send(Server.posts.page(id)).posts.last()
  match (activity, last) {
    (:reword, some(post)) =>
      _ = starter.send(Server.posts.update(id, post.id, Edit.of(post.text, words)))
    (:remove_post, some(post)) => starter.send(Server.posts.remove(id, post.id, Seen.of(post.text)))
    (:rename, _) => {
      title = copy starter.send(Server.threads.one(id)).title
      _ = starter.send(Server.threads.rename(id, Edit.of(title, words)))
    }
    (:record, _) => record_outcome(starter, id, :resolved, words)
    else => _ = starter.send(Server.posts.reply(id, words))
  }
}

test "a thread is deleted just if nothing has happened in it since its editor looked"
    with test_tabs {
  set_time_limit(2m)
  play(() => {
    (ann, ed) = (joined("ann"), editor("ed"))
    (bridge, pool) = (started(ann, "The bridge"), started(ann, "The pool"))
    tab = ed.open_tab("/threads/{bridge}")
    tab.click("Delete thread")

    busy = each(bridge, pool)
    for words in ["First.", "Second."] {
      take_part(ann, busy, Activity.all[each(0..Activity.all.size)], words)
    }

    wait_for_desk()
    tab.click("Delete it")
    expect ed.send(Server.forum.list()).threads.any(it => it.id == bridge) == (busy == bridge)
  })
}
