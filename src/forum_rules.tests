import server/private_rows { Private }
import ./state { Post, Thread, broken_rule }

fn thread_by(starter_id: Str) -> Thread {
  Thread { title: "The bridge", starter_id, started: Moment.epoch(), last_active: Moment.epoch() }
}

fn post_by(author_id: Str, text: Str = "It's closed.") -> Private<Post> {
  Private(author_id, Post { text, written: Moment.epoch() })
}

// Ann has started a thread, which has one post.
fn sample() -> State {
  var db = State {}
  db.threads.insert("bridge", thread_by("ann"))
  db.posts.insert(("bridge", "1"), post_by("ann"))
  db
}

test "nobody writes in someone else's name" {
  (author, rule) = each(("bo", ""), ("ann", "nobody writes in someone else's name"))
  (thread, post) = (thread_by(author), post_by(author))
  expect broken_rule(sample(), "bo", :admin, db => db.threads.put("pool", thread)) == rule
  expect broken_rule(sample(), "bo", :admin, db => db.posts.put(("bridge", "2"), post)) == rule
}

const own_words = "nobody changes someone else's words, and only an editor removes them"

test "nobody changes someone else's words" {
  (user, rule) = each(("ann", ""), ("bo", own_words))
  (renamed, reworded) = (Thread { ..thread_by("ann"), title: "The ford" }, post_by(user, "Open."))
  expect broken_rule(sample(), user, :admin, db => db.threads.put("bridge", renamed)) == rule
  expect broken_rule(sample(), user, :admin, db => db.posts.put(("bridge", "1"), reworded)) == rule
  expect broken_rule(sample(), user, :admin, db => db.threads.put("bridge", thread_by(user)))
    == rule
}

test "only an editor removes someone else's words" {
  (role, rule) = each((Role.editor, ""), (Role.member, own_words))
  expect broken_rule(sample(), "bo", role, db => db.posts.remove(("bridge", "1"))) == rule
  expect broken_rule(sample(), "bo", role, db => db.threads.remove("bridge")) == rule
}
