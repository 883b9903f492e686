// The limit on how much a member may post.
import calls { Seen }
import server/scenarios { TestClient, kill, start, wait }
import ./account { joined, signed_in }
import ./main { play }
import ./posts
import ./threads { started }

with scenarios

fn reply_often(member: TestClient, thread_id: Str, count: Int) {
  for _ in 0..count {
    _ = member.send(Server.posts.reply(thread_id, "And another thing."))
  }
}

test "a member's 101st post of a day is refused" {
  play(() => {
    ann = joined("ann")
    bridge = started(ann, "Bridge")
    reply_often(ann, bridge, 99)
    expect reply_often(ann, bridge, 1) fails e and e.kind is :invalid
  })
}

type Burst = Int where 1 <= it <= 70
type Pause = Int where 1 <= it <= 5

type Step =
  | reply(Burst)
  | start_threads(Burst)
  | remove_a_post
  | have_a_thread_deleted
  | restart
  | pause(Pause)

// The model keeps the hour of every post that was ever accepted. Time passes five hours at a go, so
// no post is ever near the end of its 24.
test "a post is accepted just if its member has written under 100 in 24 hours" (steps: [Step; 8]) {
  set_time_limit(5m)
  play(() => {
    (ann, admin) = (joined("ann"), signed_in("admin"))
    bridge = started(admin, "Bridge")
    var hour = 0, accepted = List<Int>(), own_threads = List<Text>()
    for step in [Step.start_threads(60)] + steps[..] {
      match step {
        :reply(count) | :start_threads(count) => for _ in 0..count {
          is_accepted = {
            if step is :reply(_) {
              reply_often(ann, bridge, 1)
            } else {
              own_threads.push(started(ann, "Mine"))
            }

            true
          } catch calls.CallError(refusal) {
            expect refusal.message.starts_with("You've written 100 posts")
            false
          }

          expect is_accepted == (accepted.count(it => hour - it < 24) < 100)
          if is_accepted { accepted.push(hour) } else { break }
        }
        :remove_a_post => {
          page = ann.send(Server.posts.page(bridge))
          post = page.posts.last_where(it => it.may_remove) else continue
          ann.send(Server.posts.remove(bridge, post.id, Seen.of(post.text)))
        }
        :have_a_thread_deleted =>
          admin.send(Server.threads.delete(own_threads.pop() else continue, Seen.of(0)))
        :restart => {
          kill()
          start([])
        }
        :pause(length) => {
          wait(5h * length)
          hour += 5 * length
        }
      }
    }
  })
}
