import ./state { Thread, broken_rule }

fn thread_by(starter_id: Str) -> Thread {
  Thread { title: "The bridge", starter_id, started: Moment.epoch() }
}

// Ann has started a thread.
fn sample() -> State {
  var db = State {}
  db.threads.insert("bridge", thread_by("ann"))
  db
}

test "nobody starts a thread in someone else's name" {
  expect broken_rule(sample(), "bo", :member, db => db.threads.put("pool", thread_by("bo"))) == ""
  expect broken_rule(sample(), "bo", :admin, db => db.threads.put("pool", thread_by("ann")))
    == "nobody starts a thread in someone else's name"
}
