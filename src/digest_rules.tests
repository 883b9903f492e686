import ../share/verdicts { Change, Verdict }
import ./forum_rules { force_undo }
import ./manuscript { WriteUp }
import ./reader { Backlog }
import ./state { Outcome, Thread, broken_rule }

const wording = Wording { headline: "A headline", line: "A line." }

fn change(verdict: Verdict) -> Change { Change { verdict, recorded: Moment.epoch() } }

fn story(thread_id: Str, verdicts: [Verdict]) -> Story {
  Story {
    thread_id,
    headline: wording.headline,
    line: wording.line,
    previous_issue: none,
    verdict_before: :open,
    changes: verdicts.map(change),
  }
}

pub fn issue_of(stories: [Story]) -> Issue {
  Issue { title: "News", introduction: "", editor: "Ed", published: Moment.epoch(), stories }
}

// Saves an issue without any of the checks that publishing makes.
pub fn force_issue(edit db: State, stories: [Story]) {
  db.backlogs.put(db.issues.size() + 1, Backlog { due: Moment.epoch() })
  db.issues.insert(db.issues.size() + 1, issue_of(stories))
  for it in stories { db.told.put(it.thread_id, db.history(it.thread_id).size) }
}

// A manuscript with an up-to-date line about every thread.
fn full_draft(db: State) -> Manuscript {
  Manuscript {
    heading: Heading { title: "News", introduction: "" },
    write_ups: Map.of(db.threads.all().keys(), id => {
      (id, WriteUp { wording, outcome_steps: db.history(id).size })
    }),
  }
}

fn force_draft(edit db: State, draft: Manuscript) {
  db.manuscripts.put(db.issues.size() + 1, Private("editors", draft))
}

// The first issue said that the bridge was resolved, and it has changed twice since. The pool has
// never been featured. The next issue's draft has a line about each.
pub fn sample() -> State {
  var db = State {}
  db.names.insert("ed", "Ed")
  time = Moment.epoch()
  for id in ["bridge", "pool"] {
    db.threads.insert(id, Thread { title: id, starter_id: "ann", started: time, last_active: time })
  }

  history =
    [Verdict.resolved, :open, :fell_through].map(it => Outcome { change: change(it), note: "So." })
  db.outcomes.put("bridge", history[..1])
  force_issue(edit db, [story("bridge", [:resolved])])
  db.outcomes.put("bridge", history)
  force_draft(edit db, full_draft(db))
  db
}

pub fn follow_up() -> Story {
  Story { ..story("bridge", [:open, :fell_through]), previous_issue: 1, verdict_before: :resolved }
}

fn broken_by(make_edit: fn(edit State)) -> Text { broken_rule(sample(), "ed", :admin, make_edit) }

fn broken_by_issue(stories: [Story]) -> Text { broken_by(db => force_issue(edit db, stories)) }

test "only an editor drafts or publishes an issue" {
  (role, rule) =
    each((Role.editor, ""), (Role.member, "only an editor drafts or publishes an issue"))
  expect broken_rule(sample(), "ed", role, db => force_issue(edit db, [follow_up()])) == rule
  manuscript = Private("editors", Manuscript {})
  expect broken_rule(sample(), "ed", role, db => db.manuscripts.put(2, manuscript)) == rule
}

test "a published issue never changes" {
  rule = "a published issue never changes"
  expect broken_by(db => db.issues.remove(1)) == rule
  expect broken_by(db => {
    _ = db.issues.update(1, it => { it.stories[0].line = "Oops." })
  }) == rule
}

test "each issue takes the next number, so one change can't publish a follow-up twice" {
  rule = "issues are published one at a time, and numbered in order"
  expect broken_by(db => {
    force_issue(edit db, [follow_up()])
    db.issues.insert(each(0, 3, 7), issue_of([follow_up()]))
  }) == rule
}

test "the first issue is No. 1, and has a story" {
  (number, rule) = each(
    (7, "issues are published one at a time, and numbered in order"),
    (1, "an issue has at least one story"),
  )
  expect broken_rule(State {}, "ed", :editor, db => db.issues.insert(number, issue_of([]))) == rule
}

test "a featured thread is never deleted" {
  expect broken_by(db => db.threads.remove("pool")) == ""
  expect broken_by(db => db.threads.remove("bridge")) == "a featured thread is never deleted"
}

test "an outcome that an issue has reported is never undone" {
  var db = sample()
  for rule in ["", "", "an outcome that an issue has reported is never undone"] {
    expect broken_rule(db, "ann", :member, it => force_undo(edit it, "bridge")) == rule
    force_undo(edit db, "bridge")
  }
}

test "a story is about a thread that exists" {
  expect broken_by_issue([follow_up(), story("ghost", [])])
    == "a story is about a thread that exists"
}

test "no issue leaves out a featured thread whose outcome has changed" {
  expect broken_by_issue([story("pool", [])])
    == "no issue leaves out a featured thread whose outcome has changed"
}

test "follow-ups take the first places" {
  expect broken_by_issue([follow_up(), story("pool", [])]) == ""
  expect broken_by_issue([story("pool", []), follow_up()]) == "follow-ups take the first places"
}

test "a story can't repeat a change, skip one or make one up" {
  rule = "each change is mentioned exactly once"
  expect broken_by_issue([story("bridge", [:resolved, :open, :fell_through])]) == rule
  expect broken_by_issue([follow_up(), follow_up()]) == rule
  expect broken_by_issue([story("bridge", [:fell_through])]) == rule
  expect broken_by_issue([story("bridge", [:open, :resolved])]) == rule
}

test "a change that has been reported can't stay owed" {
  expect broken_by(db => db.issues.insert(2, issue_of([follow_up()])))
    == "each change is mentioned exactly once"
}

const recalls_the_last = "a story names the last issue that had its thread, and the verdict there"

test "a follow-up can't pass for a new story, or misquote the last one" {
  wrong = each(
    Story { ..follow_up(), previous_issue: none },
    Story { ..follow_up(), previous_issue: 2 },
    Story { ..follow_up(), verdict_before: :open },
    Story { ..follow_up(), verdict_before: :fell_through },
  )
  expect broken_by_issue([wrong]) == recalls_the_last
}

test "a thread's first story can't make up an earlier one" {
  first = story("pool", [])
  wrong = each(Story { ..first, previous_issue: 1 }, Story { ..first, verdict_before: :resolved })
  expect broken_by_issue([follow_up(), wrong]) == recalls_the_last
}

test "a thread's third story names its second, and not its first" {
  var db = sample()
  force_issue(edit db, [follow_up()])
  force_draft(edit db, full_draft(db))
  (previous_issue, rule) = each((2, ""), (1, recalls_the_last))
  third = Story { ..story("bridge", []), previous_issue, verdict_before: :fell_through }
  expect broken_rule(db, "ed", :editor, it => force_issue(edit it, [third])) == rule
}

test "only a published story settles what is owed" {
  rule = "only a published story settles what is owed"
  expect broken_by(db => db.told.put("bridge", each(0, 3))) == rule
  expect broken_by(db => db.told.remove("bridge")) == rule
}

// Publishes the follow-up, after one slip in the issue.
fn broken_by_slip(slip: fn(edit Issue)) -> Text {
  broken_by(db => {
    force_issue(edit db, [follow_up()])
    _ = db.issues.update(2, slip)
  })
}

// Publishes the follow-up from a draft that has been edited.
fn broken_by_draft(make_edit: fn(edit Manuscript)) -> Text {
  var db = sample(), draft = full_draft(db)
  make_edit(edit draft)
  force_draft(edit db, draft)
  broken_rule(db, "ed", :editor, it => force_issue(edit it, [follow_up()]))
}

test "an issue can't be signed with another's name, or given another date" {
  rule = "an issue has its publisher's name, and the time that it came out"
  expect broken_by_slip(_ => {}) == ""
  expect broken_by_slip(it => { it.editor = "Flo" }) == rule
  expect broken_by_slip(it => { it.published = it.published + 24h }) == rule
}

const editors_words = "an issue has only the words that editors saved for it"

test "a thread's title or its starter's note can't take the place of an editor's words" {
  expect broken_by_slip(it => { it.title = "bridge" }) == editors_words
  expect broken_by_slip(it => { it.introduction = "So." }) == editors_words
  expect broken_by_slip(it => { it.stories[0].headline = "bridge" }) == editors_words
  expect broken_by_slip(it => { it.stories[0].line = "So." }) == editors_words
}

test "a story can't borrow what was written about another thread" {
  expect broken_by_draft(it => it.write_ups.retain((id, _) => id == "pool")) == editors_words
}

test "no line is published that's older than its thread's outcome" {
  (outcome_steps, rule) =
    each((3, ""), (2, "no line is published that's older than its thread's outcome"))
  expect broken_by_draft(it => { it.write_ups["bridge"] = WriteUp { wording, outcome_steps } })
    == rule
}

test "a line about an outcome that was undone isn't published for the one that took its place" {
  var db = sample()
  history = db.history("bridge")
  force_undo(edit db, "bridge")
  db.outcomes.put("bridge", history)
  expect broken_rule(db, "ed", :editor, it => force_issue(edit it, [follow_up()]))
    == "no line is published that's older than its thread's outcome"
}
