import server/private_rows { Private }
import ../share/verdicts { Change }
import ./state { Outcome, Post, Thread, broken_rule }

pub fn thread_by(starter_id: Str) -> Thread {
  Thread { title: "The bridge", starter_id, started: Moment.epoch(), last_active: Moment.epoch() }
}

fn post_by(author_id: Str, text: Str = "It's closed.") -> Private<Post> {
  Private(author_id, Post { text, written: Moment.epoch(), next_issue: 1 })
}

fn history(notes: [Str]) -> List<Outcome> {
  notes.map(note => Outcome {
    change: Change { verdict: :resolved, recorded: Moment.epoch() },
    note,
  })
}

fn add_post(edit db: State, id: Str, post: Private<Post>) {
  db.posts.put(("bridge", id), post)
  db.recent_posts.put((post.owner, Moment.epoch(), id), "bridge")
}

// Ann has started a thread, which has one post and one outcome.
fn sample() -> State {
  var db = State {}
  db.threads.insert("bridge", thread_by("ann"))
  db.posts.insert(("bridge", "1"), post_by("ann"))
  db.outcomes.insert("bridge", history(["Mended."]))
  db
}

// Makes the edit as a mutation would, which raises the thread's revision too.
fn broken_by(user_id: Str, role: Role, make_edit: fn(edit State)) -> Text {
  broken_rule(sample(), user_id, role, db => {
    make_edit(edit db)
    if db.threads.has("bridge") { db.add_revision("bridge") }
  })
}

test "nobody writes in someone else's name" {
  (author, rule) = each(("bo", ""), ("ann", "nobody writes in someone else's name"))
  (thread, post) = (thread_by(author), post_by(author))
  expect broken_by("bo", :admin, db => db.threads.put("pool", thread)) == rule
  expect broken_by("bo", :admin, db => add_post(edit db, "2", post)) == rule
}

const counts = "each post is counted for 24 hours"

test "no post goes uncounted, or shares its count with another" {
  expect broken_by("ann", :member, db => db.posts.put(("bridge", "2"), post_by("ann"))) == counts
  expect broken_by("ann", :member, db => {
    add_post(edit db, "2", post_by("ann"))
    db.posts.put(("pool", "2"), post_by("ann"))
  }) == counts
}

test "not even an admin can give a post back before its 24 hours are up" {
  (age, rule) = each((24h, ""), (24h - 1ms, counts), (-48h, counts))
  key: (Text, Moment, Text) = ("ann", Moment.epoch() - age, "1")
  var before = sample()
  before.recent_posts.put(key, "bridge")
  expect broken_rule(before, "bo", :admin, db => db.recent_posts.remove(key)) == rule
}

test "no member writes more than 100 posts in 24 hours" {
  (role, count, rule) = each(
    (Role.member, 100, ""),
    (Role.member, 101, "no member writes more than 100 posts in 24 hours"),
    (Role.editor, 101, ""),
  )
  expect broken_by("bo", role, db => {
    for number in 0..count { add_post(edit db, "bo's {number}", post_by("bo")) }
  }) == rule
}

const own_words = "nobody changes someone else's words, and only an editor removes them"

test "nobody changes someone else's words" {
  (user, rule) = each(("ann", ""), ("bo", own_words))
  (renamed, reworded) = (Thread { ..thread_by("ann"), title: "The ford" }, post_by(user, "Open."))
  expect broken_by(user, :admin, db => db.threads.put("bridge", renamed)) == rule
  expect broken_by(user, :admin, db => db.posts.put(("bridge", "1"), reworded)) == rule
  expect broken_by(user, :admin, db => db.threads.put("bridge", thread_by(user))) == rule
}

test "only an editor removes someone else's words" {
  (role, rule) = each((Role.editor, ""), (Role.member, own_words))
  expect broken_by("bo", role, db => db.posts.remove(("bridge", "1"))) == rule
  expect broken_by("bo", role, db => db.threads.remove("bridge")) == rule
}

test "only the person who started a thread records its outcome" {
  (user, rule) =
    each(("ann", ""), ("bo", "only the person who started a thread records its outcome"))
  longer = history(["Mended.", "Painted."])
  expect broken_by(user, :admin, db => db.outcomes.put("bridge", longer)) == rule
}

test "an outcome is never rewritten, even by the starter" {
  rule = "an outcome is never rewritten"
  rewritten = each(history([]), history(["Painted."]), history(["Painted.", "Mended."]))
  expect broken_by("ann", :admin, db => db.outcomes.put("bridge", rewritten)) == rule
  expect broken_by("ann", :admin, db => db.outcomes.remove("bridge")) == rule
}

const undoing =
  "only its starter undoes a thread's outcome, only the latest, and only within its hour"

// Undoes the latest outcome without any of the checks that the mutation makes.
pub fn force_undo(edit db: State, id: Str) {
  var outcomes = db.history(id)
  latest = outcomes.pop() else panic("there's an outcome")
  slip = Slip { place: outcomes.size, recorded: latest.change.recorded }
  db.slips.put(id, (db.slips.get(id) else []) + [slip])
  db.outcomes.put(id, outcomes)
  db.add_revision(id)
}

test "only its starter undoes an outcome, and only within its hour" {
  (user, age, rule) = each(("ann", 1h - 1ms, ""), ("ann", 1h, undoing), ("bo", 0s, undoing))
  var before = sample(), outcomes = history(["Mended."])
  outcomes[0].change.recorded = Moment.epoch() - age
  before.outcomes.put("bridge", outcomes)
  expect broken_rule(before, user, :admin, db => force_undo(edit db, "bridge")) == rule
}

test "an undo takes the latest outcome, and no other" {
  var before = sample()
  before.outcomes.put("bridge", history(["Mended.", "Painted."]))
  (left, rule) = each(
    (history(["Mended."]), ""),
    (history(["Painted."]), "an outcome is never rewritten"),
    (history([]), undoing),
    (history(["Mended.", "Painted."]), undoing),
  )
  expect broken_rule(before, "ann", :member, db => {
    force_undo(edit db, "bridge")
    db.outcomes.put("bridge", left)
  }) == rule
}

test "a slip can't be forgotten or backdated" {
  var before = sample()
  force_undo(edit before, "bridge")
  earlier = Slip { place: 0, recorded: Moment.epoch() - 24h }
  expect broken_rule(before, "ann", :admin, db => db.slips.remove("bridge")) == undoing
  expect broken_rule(before, "ann", :admin, db => db.slips.put("bridge", [])) == undoing
  expect broken_by("ann", :admin, db => {
    force_undo(edit db, "bridge")
    db.slips.put("bridge", [earlier])
  }) == undoing
}

test "only an editor takes down a title or a note" {
  (thread, notes) =
    (Thread { ..thread_by("ann"), title: "Title removed" }, history(["Note removed"]))
  (role, title_rule, note_rule) =
    each((Role.editor, "", ""), (Role.member, own_words, "an outcome is never rewritten"))
  expect broken_by("bo", role, db => db.threads.put("bridge", thread)) == title_rule
  expect broken_by(each("ann", "bo"), role, db => db.outcomes.put("bridge", notes)) == note_rule
}

test "an editor can't put in a note of their own, or change a verdict or its date" {
  var notes = history(["Note removed"])
  match each(0..3) {
    0 => notes[0].note = "Painted."
    1 => notes[0].change.verdict = :open
    else => notes[0].change.recorded = Moment.epoch() + 1h
  }

  expect broken_by("bo", :admin, db => db.outcomes.put("bridge", notes))
    == "an outcome is never rewritten"
}

test "only an editor can set someone else's name" {
  expect broken_rule(State {}, "ann", :member, db => db.names.put("ann", "Ann")) == ""
  expect broken_rule(State {}, "bo", :member, db => db.names.put("ann", "Ann"))
    == "only an editor can set someone else's name"
  expect broken_rule(State {}, "bo", :editor, db => db.names.put("ann", "Ann")) == ""
}

test "only an editor takes down a name, and they can't put in another" {
  var before = State {}
  before.names.put("ann", "Ann")
  before.names.put("cy", "Name removed")
  (role, name, rule) = each(
    (Role.editor, "Name removed", ""),
    (Role.member, "Name removed", "only an editor can set someone else's name"),
    (Role.admin, "Fool", "an editor never puts their own words in a member's name"),
  )
  expect broken_rule(before, "bo", role, db => db.names.put("ann", name)) == rule
}

const revises = "each change to a thread raises its revision"

fn broken_without_revising(make_edit: fn(edit State)) -> Text {
  broken_rule(sample(), "ann", :member, make_edit)
}

test "each change to a thread raises its revision" {
  (post, longer) = (post_by("ann", "Open."), history(["Mended.", "Painted."]))
  thread = each(
    Thread { ..thread_by("ann"), title: "The ford" },
    Thread { ..thread_by("ann"), revision: -1 },
  )
  expect broken_without_revising(db => db.threads.put("bridge", thread)) == revises
  expect broken_without_revising(db => add_post(edit db, each("1", "2"), post)) == revises
  expect broken_without_revising(db => db.posts.remove(("bridge", "1"))) == revises
  expect broken_without_revising(db => db.outcomes.put("bridge", longer)) == revises
}

test "a thread that was saved with an invisible title can still be replied to, and renamed" {
  var before = sample()
  title = each("\u{200b}", "\u{fffc}")
  before.threads.put("bridge", Thread { ..thread_by("ann"), title })
  changed = Thread { ..thread_by("ann"), title: each(title, "The bridge"), revision: 1 }
  expect broken_rule(before, "ann", :member, db => db.threads.put("bridge", changed)) == ""

  removed_title = Thread { ..changed, title: "Title removed" }
  expect broken_rule(before, "ed", :editor, db => db.threads.put("bridge", removed_title)) == ""
}

test "a saved name that would now be refused can be kept, or changed" {
  var before = State {}
  names: [Str] = ["Işık", "IŞIK", "Admin", "Admin\u{fffc}", "\u{202e}nimdA", "\u{fffc}"]
  for name in names { before.names.put(name, name) }
  for id in names {
    name = each(id, "Someone new")
    expect broken_rule(before, id, :member, db => db.names.put(id, name)) == ""
  }
}

test "nobody gets another account's name, apart from an admin who's added at a start" {
  var before = State {}
  for (id, name) in [("ann", "Admin"), ("bo", "admin"), ("cy", "Cy")] { before.names.put(id, name) }
  borrowed = "nobody gets another account's name"
  (user, role, id, rule) = each(
    ("cy", Role.member, "cy", borrowed),
    ("cy", Role.admin, "cy", borrowed),
    ("di", Role.member, "di", borrowed),
    ("cy", Role.admin, "di", borrowed),
    ("bo", Role.member, "bo", ""),
    ("di", Role.admin, "di", ""),
  )
  expect broken_rule(before, user, role, db => db.names.put(id, "ADMIN")) == rule
}
