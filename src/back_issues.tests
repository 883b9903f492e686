import ./digest_rules { follow_up, force_issue, issue_of, sample }

fn passes_after(make_edit: fn(edit State)) -> Bool {
  var db = sample()
  make_edit(edit db)
  pass_audit(db)
}

test "the audit passes issues that agree with the forum, whether or not something is owed" {
  expect pass_audit(State {}) and pass_audit(sample())
  expect passes_after(db => force_issue(edit db, [follow_up()]))
}

test "the audit finds a change that was repeated, skipped, made up or lost" {
  (changes, story) = (follow_up().changes, follow_up())
  wrong = Story { ..story, changes: each(changes + changes, [changes[1]], changes.reversed()) }
  expect not passes_after(db => force_issue(edit db, [wrong]))
  expect not passes_after(db => db.outcomes.remove("bridge"))
}

test "the audit finds a featured thread that was forgotten, made up or deleted" {
  expect not passes_after(db => db.told.remove("bridge"))
  expect not passes_after(db => db.told.put("pool", 0))
  expect not passes_after(db => db.threads.remove("bridge"))
}

test "the audit finds a gap in the issues' numbers" {
  expect not passes_after(db => {
    db.issues.insert(3, issue_of([follow_up()]))
    db.told.put("bridge", 3)
  })
}
