import tasks
import server/scenarios { anonymous, kill, start }
import ./account { joined }
import ./main { play }
import ./threads { started }

with scenarios

test "a reply is saved once, even if it's sent again after the server is killed" {
  play(() => {
    ann = joined("ann")
    bridge = started(ann, "The bridge")
    same_call = ann.with_header("idempotency-key", "k1")
    _ = same_call.send(Server.posts.reply(bridge, "It's closed."))
    kill()
    start([])
    _ = same_call.send(Server.posts.reply(bridge, "It's closed."))
    expect ann.send(Server.posts.page(bridge)).posts.size == 2
  })
}

test "replies that are sent at the same time are all saved" {
  play(() => {
    members = ["ann", "bo", "cy"].map(name => joined(name))
    bridge = started(members[0], "The bridge")
    _ = tasks.map_index(3, i => members[i].post_call(Server.posts.reply(bridge, "Me too.")))
    authors = members[0].send(Server.posts.page(bridge)).posts.map(post => post.author)
    expect authors.sorted() == ["ann", "ann", "bo", "cy"]
  })
}

test "a visitor can't read or reply, and a member can't reply to a thread that isn't there" {
  play(() => {
    ann = joined("ann")
    bridge = started(ann, "The bridge")
    expect anonymous().send(Server.posts.page(bridge)) fails e and e.kind is :signed_out
    expect anonymous().send(Server.posts.reply(bridge, "Hi")) fails e and e.kind is :signed_out
    expect ann.send(Server.posts.reply("nothing", "Hi")) fails e and e.kind is :not_found
  })
}

test "the second page of posts starts where the first one ends" {
  play(() => {
    ann = joined("ann")
    bridge = started(ann, "The bridge")
    for number in 2..=40 { expect ann.send(Server.posts.reply(bridge, "{number}")) == 1 }
    expect ann.send(Server.posts.reply(bridge, "41")) == 2

    for wanted in [-5, 1] {
      first = ann.send(Server.posts.page(bridge, wanted))
      expect first.posts.size == 40 and first.posts[39].text == "40"
    }

    for wanted in [2, 99] {
      second = ann.send(Server.posts.page(bridge, wanted))
      expect second.number == 2 and second.posts.map(post => post.text) == ["41"]
    }
  })
}
