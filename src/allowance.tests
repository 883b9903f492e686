// The limit on how much a member may post.
import server/scenarios { TestClient }
import ./account { joined }
import ./main { play }
import ./posts
import ./threads { started }

with scenarios

fn reply_often(member: TestClient, thread_id: Str, count: Int) {
  for _ in 0..count {
    _ = member.send(Server.posts.reply(thread_id, "And another thing."))
  }
}

test "a member's 101st post of a day is refused" {
  play(() => {
    ann = joined("ann")
    bridge = started(ann, "Bridge")
    reply_often(ann, bridge, 99)
    expect reply_often(ann, bridge, 1) fails e and e.kind is :invalid
  })
}
