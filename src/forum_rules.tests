import server/private_rows { Private }
import ./state { Post, Thread, broken_rule }

fn thread_by(starter_id: Str) -> Thread {
  Thread { title: "The bridge", starter_id, started: Moment.epoch(), last_active: Moment.epoch() }
}

fn post_by(author_id: Str, text: Str = "It's closed.") -> Private<Post> {
  Private(author_id, Post { text, written: Moment.epoch() })
}

// Ann has started a thread, which has one post.
fn sample() -> State {
  var db = State {}
  db.threads.insert("bridge", thread_by("ann"))
  db.posts.insert(("bridge", "1"), post_by("ann"))
  db
}

test "nobody writes in someone else's name" {
  (author, rule) = each(("bo", ""), ("ann", "nobody writes in someone else's name"))
  (thread, post) = (thread_by(author), post_by(author))
  expect broken_rule(sample(), "bo", :admin, db => db.threads.put("pool", thread)) == rule
  expect broken_rule(sample(), "bo", :admin, db => db.posts.put(("bridge", "2"), post)) == rule
}
