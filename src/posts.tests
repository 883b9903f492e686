import tasks
import test_tabs { css }
import server/scenarios { anonymous, kill, start, wait }
import ./account { joined }
import ./main { play }
import ./outcomes { record_outcome }
import ./people { editor }
import ./threads { started }

with scenarios

test "a reply is saved once, even if it's sent again after the server is killed" {
  play(() => {
    ann = joined("ann")
    bridge = started(ann, "The bridge")
    same_call = ann.with_header("idempotency-key", "k1")
    _ = same_call.send(Server.posts.reply(bridge, "It's closed."))
    kill()
    start([])
    _ = same_call.send(Server.posts.reply(bridge, "It's closed."))
    expect ann.send(Server.posts.page(bridge)).posts.size == 2
  })
}

test "replies that are sent at the same time are all saved" {
  play(() => {
    members = ["ann", "bo", "cy"].map(name => joined(name))
    bridge = started(members[0], "The bridge")
    _ = tasks.map_index(3, i => members[i].post_call(Server.posts.reply(bridge, "Me too.")))
    authors = members[0].send(Server.posts.page(bridge)).posts.map(post => post.author)
    expect authors.sorted() == ["ann", "ann", "bo", "cy"]
  })
}

test "a visitor can't read or reply, and a member can't reply to a thread that isn't there" {
  play(() => {
    ann = joined("ann")
    bridge = started(ann, "The bridge")
    expect anonymous().send(Server.posts.page(bridge)) fails e and e.kind is :signed_out
    expect anonymous().send(Server.posts.reply(bridge, "Hi")) fails e and e.kind is :signed_out
    expect ann.send(Server.posts.reply("nothing", "Hi")) fails e and e.kind is :not_found
  })
}

test "the second page of posts starts where the first one ends" {
  play(() => {
    ann = joined("ann")
    bridge = started(ann, "The bridge")
    for number in 2..=40 { expect ann.send(Server.posts.reply(bridge, "{number}")) == 1 }
    expect ann.send(Server.posts.reply(bridge, "41")) == 2

    for wanted in [-5, 1] {
      first = ann.send(Server.posts.page(bridge, wanted))
      expect first.posts.size == 40 and first.posts[39].text == "40"
    }

    for wanted in [2, 99] {
      second = ann.send(Server.posts.page(bridge, wanted))
      expect second.number == 2 and second.posts.map(post => post.text) == ["41"]
    }
  })
}

test "a member edits their post, and then removes it" with test_tabs {
  play(() => {
    (bridge, bo) = (started(joined("ann"), "The bridge"), joined("bo"))
    _ = bo.send(Server.posts.reply(bridge, "It's closd."))
    tab = bo.open_tab("/threads/{bridge}")
    expect not tab.is_visible("Options for ann's post")
    tab.click("Options for bo's post")
    tab.click("Edit")
    tab.type("Your post", "It's closed.")
    tab.click("Save")
    expect tab.is_visible("It's closed.")
    expect tab.texts(css(".post small")).map(it => it.ends_with("edited")) == [false, true]

    tab.click("Options for bo's post")
    tab.click("Remove")
    tab.click("Remove it")
    expect tab.texts(css(".post strong")) == ["ann"]
  })
}

test "an editor can remove a post that they've seen, but can't edit it, and a member can do neither" {
  play(() => {
    (ann, bo, ed) = (joined("ann"), joined("bo"), editor("ed"))
    bridge = started(ann, "The bridge")
    post = copy ed.send(Server.posts.page(bridge)).posts[0]
    expect post.may_remove and not post.may_edit

    rewording = Server.posts.update(bridge, post.id, Edit.of(post.text, "Sorry."))
    removal = Server.posts.remove(bridge, post.id, Seen.of(post.text))
    expect bo.send(rewording) fails e and e.message == "Only its author can edit a post."
    expect ed.send(rewording) fails e and e.message == "Only its author can edit a post."
    expect bo.send(removal) fails e and e.kind is :forbidden

    reworded = ann.send(rewording)
    expect ed.send(removal) fails e and e.code == "changed_elsewhere"
    ed.send(Server.posts.remove(bridge, post.id, Seen.of(reworded)))
    expect ann.send(Server.posts.page(bridge)).posts.is_empty()
  })
}

test "a reply that starts a new page takes its author there" with test_tabs {
  play(() => {
    ann = joined("ann")
    bridge = started(ann, "The bridge")
    for number in 2..=40 { _ = ann.send(Server.posts.reply(bridge, "{number}")) }
    tab = ann.open_tab("/threads/{bridge}")
    tab.type("Your reply", "One more.")
    tab.click("Post reply")
    expect tab.texts(css(".post .typed")) == ["One more."]
    tab.click(css("main nav button", text: "1"))
    expect tab.count(css(".post")) == 40
  })
}

test "the time of each post and outcome can be read without a mouse" with test_tabs {
  play(() => {
    ann = joined("ann")
    bridge = started(ann, "The bridge")
    wait(26h)
    record_outcome(ann, bridge, :resolved)
    tab = ann.open_tab("/threads/{bridge}")
    expect tab.has_text(css(".post"), "Mar 1, 2027, 9:00")
    expect tab.has_text(css(".outcome"), "Mar 2, 2027, 11:00")
  })
}
