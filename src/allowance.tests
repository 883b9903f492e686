// The limit on how much a member may post.
import calls { Edit, Seen }
import tasks
import test_tabs
import server/private_rows { Private }
import server/saved_state
import server/scenarios { TestClient, kill, start, wait }
import ./account { joined, signed_in }
import ./forum
import ./main { play }
import ./outcomes { record_outcome }
import ./people { invited }
import ./posts
import ./roles { Role }
import ./state { Post }
import ./threads { started }

with scenarios

fn reply_often(member: TestClient, thread_id: Str, count: Int) {
  for _ in 0..count {
    _ = member.send(Server.posts.reply(thread_id, "And another thing."))
  }
}

test "a member's 101st post of a day is refused" {
  play(() => {
    ann = joined("ann")
    bridge = started(ann, "Bridge")
    reply_often(ann, bridge, 99)
    expect reply_often(ann, bridge, 1) fails e and e.kind is :invalid
  })
}

test "a member at the limit can do all but post, and gets each post back after 24 hours" {
  play(() => {
    (ann, bo) = (joined("ann"), joined("bo"))
    bridge = started(ann, "Bridge")
    wait(1h)
    reply_often(ann, bridge, 99)
    post = copy ann.send(Server.posts.page(bridge)).posts[1]
    _ = ann.send(Server.posts.update(bridge, post.id, Edit.of(post.text, "Sorry.")))
    ann.send(Server.posts.remove(bridge, post.id, Seen.of("Sorry.")))
    kill()
    start([])
    expect reply_often(ann, bridge, 1) fails e and e.message == told_to_wait("23 hours")
    expect started(ann, "Pool") fails e and e.message == told_to_wait("23 hours")
    expect ann.send(Server.forum.list()).threads.map(it => it.post_count) == [99]
    record_outcome(ann, bridge, :resolved)
    reply_often(bo, bridge, 1)

    wait(23h - 1m)
    expect reply_often(ann, bridge, 1) fails e and e.message == told_to_wait("1 minute")
    wait(1m)
    reply_often(ann, bridge, 1)
    expect reply_often(ann, bridge, 1) fails e and e.message == told_to_wait("1 hour")
  })
}

fn told_to_wait(time: Str) -> Text {
  "You've written 100 posts in 24 hours. You can post again in {time}."
}

test "a refused reply or thread keeps its typing, and says when to try again" with test_tabs {
  play(() => {
    ann = joined("ann")
    bridge = started(ann, "Bridge")
    reply_often(ann, bridge, 99)
    wait(90m)
    (address, field, button) = each(
      ("/threads/{bridge}", "Your reply", "Post reply"),
      ("/forum/new", "First post", "Start the thread"),
    )
    tab = ann.open_tab(address)
    if address == "/forum/new" { tab.type("Title", "Pool") }
    tab.type(field, "One more.")
    tab.click(button)
    expect tab.is_visible(told_to_wait("22 hours and 30 minutes"))
    expect tab.value(field) == "One more."
  })
}

test "editors and admins have no limit, but their posts count if they're demoted" {
  play(() => {
    (ed, id) = invited("ed", each(Role.editor, :admin))
    bridge = started(ed, "Bridge")
    wait(1h)
    reply_often(ed, bridge, 100)
    signed_in("admin").send(Server.people.set_role(id, :member))
    expect reply_often(ed, bridge, 1) fails e and e.message == told_to_wait("24 hours")
  })
}

test "posts that are sent at the same time can't get past the limit" {
  play(() => {
    ann = joined("ann")
    bridge = started(ann, "Bridge")
    reply_often(ann, bridge, 97)
    replies = tasks.map_index(6, _ => ann.post_call(Server.posts.reply(bridge, "Me first.")))
    expect replies.count(it => it.status() == 200) == 2
    expect ann.send(Server.threads.one(bridge)).post_count == 100
  })
}

test "posts that a release with no limit saved count too, until they're exactly 24 hours old" {
  var db = State {}
  post = Private("ann", Post { text: "Hello.", written: Moment.epoch(), next_issue: 1 })
  for number in 0..100 { db.posts.insert(("bridge", "{number}"), post) }
  for start_time in [1h, 2h] { count_saved_posts(edit db, Moment.epoch() + start_time) }

  tomorrow = Moment.epoch() + 24h
  expect spend(edit db, saved_state.fake_tx("ann", tomorrow - 1ms), "bridge", "new") fails e
    and e.message == told_to_wait("1 minute")
  spend(edit db, saved_state.fake_tx("ann", tomorrow), "bridge", "new")
  expect db.recent_posts.size() == 1
}

type Burst = Int where 1 <= it <= 70
type Pause = Int where 1 <= it <= 5

type Step =
  | reply(Burst)
  | start_threads(Burst)
  | remove_a_post
  | have_a_thread_deleted
  | restart
  | pause(Pause)

// The model keeps the hour of every post that was ever accepted. Time passes five hours at a go, so
// no post is ever near the end of its 24.
test "a post is accepted just if its member has written under 100 in 24 hours" (steps: [Step; 8]) {
  set_time_limit(5m)
  play(() => {
    (ann, admin) = (joined("ann"), signed_in("admin"))
    bridge = started(admin, "Bridge")
    var hour = 0, accepted = List<Int>(), own_threads = List<Text>()
    for step in [Step.start_threads(60)] + steps[..] {
      match step {
        :reply(count) | :start_threads(count) => for _ in 0..count {
          is_accepted = {
            if step is :reply(_) {
              reply_often(ann, bridge, 1)
            } else {
              own_threads.push(started(ann, "Mine"))
            }

            true
          } catch calls.CallError(refusal) {
            expect refusal.message.starts_with("You've written 100 posts")
            false
          }

          expect is_accepted == (accepted.count(it => hour - it < 24) < 100)
          if is_accepted { accepted.push(hour) } else { break }
        }
        :remove_a_post => {
          page = ann.send(Server.posts.page(bridge))
          post = page.posts.last_where(it => it.may_remove) else continue
          ann.send(Server.posts.remove(bridge, post.id, Seen.of(post.text)))
        }
        :have_a_thread_deleted =>
          admin.send(Server.threads.delete(own_threads.pop() else continue, Seen.of(0)))
        :restart => {
          kill()
          start([])
        }
        :pause(length) => {
          wait(5h * length)
          hour += 5 * length
        }
      }
    }
  })
}
