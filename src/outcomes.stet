// Recording how a thread turned out, and undoing a slip.
import calls { Seen }
import unicode
import server/backend { Now, Tx, User }
import ../share/verdicts { Change, Verdict }
import ./access
import ./forum_rules
import ./lineup { outcome_steps_in }
import ./state { Note, Outcome, Slip, State, Thread }

pub data ShownOutcome { verdict: Verdict, recorded: Moment, note: Text }

pub fn shown(history: [Outcome]) -> List<ShownOutcome> {
  history.map(it => ShownOutcome {
    verdict: it.change.verdict,
    recorded: it.change.recorded,
    note: it.note,
  })
}

// `seen_count` is the `outcome_steps` that the starter's screen had. Open pages send it by that
// name. It keeps a late call from overriding a newer outcome, or bringing back one that was undone.
export mutation record(
  user: User,
  edit db: State,
  edit tx: Tx,
  thread_id: Text,
  seen_count: Seen<Int>,
  verdict: Verdict,
  note: Note,
) {
  claim if succeeds {
    added = Outcome { change: Change { verdict, recorded: tx.now }, note }
    db.outcomes.row(thread_id) is some(saved)
      and saved == ((old db.outcomes).row(thread_id) else []) + [added]
  }

  claim if succeeds { seen_count.value == outcome_steps_in(old db, thread_id) }
  claim if succeeds { changes_in_a_day(db, thread_id, tx.now) <= 10 }

  thread = access.own_thread(db, user, thread_id)
  var history = db.history(thread_id)
  seen_count.check_unchanged(db.outcome_steps(thread_id))
  outcome = Outcome { change: Change { verdict, recorded: tx.now }, note }
  check_is_news(history, outcome)
  check_pace(history, db.slips_of(thread_id), tx.now)
  history.push(outcome)
  db.outcomes.put(thread_id, history)
  db.threads.put(thread_id, Thread { ..thread, last_active: tx.now })
  db.add_revision(thread_id)
}

spec fn changes_in_a_day(db: State, id: Str, now: Moment) -> Int {
  (db.outcomes.row(id) else []).count(it => now - it.change.recorded < 24h)
    + (db.slips.row(id) else []).count(it => now - it.recorded < 24h)
}

// Each outcome may oblige the editor to write a story, so one that changes nothing is refused.
fn check_is_news(history: [Outcome], outcome: Outcome) {
  verdict = outcome.change.verdict
  if history.last() is some(latest) {
    if latest.change.verdict == verdict and words_of(latest.note) == words_of(outcome.note) {
      fail calls.invalid("That's already this thread's outcome.")
    }
  } else if verdict == :open {
    fail calls.invalid("This thread is already open.")
  }
}

fn words_of(note: Str) -> Text { unicode.nfc(unicode.words(note).join(" ")) }

const max_changes_per_day = 10

// Each change holds up the next issue and is printed in it for good. Without a limit, one thread
// could keep the digest from ever coming out. One that's undone has held it up too.
fn check_pace(history: [Outcome], slips: [Slip], now: Moment) {
  times = history.map(it => it.change.recorded) + slips.map(it => it.recorded)
  if times.count(recorded => now - recorded < 24h) >= max_changes_per_day {
    fail calls.invalid(
      "This outcome has changed {max_changes_per_day} times in a day. Try again tomorrow."
    )
  }
}

// `seen_count` is the `outcome_steps` that the starter's screen had, as in `record`. So a call that
// arrives late or twice can't take another outcome.
export mutation undo(user: User, edit db: State, now: Now, thread_id: Text, seen_count: Seen<Int>) {
  spec was = (old db.outcomes).row(thread_id) else []
  claim succeeds
    == (can_undo(old db, user, thread_id, now)
      and seen_count.value == outcome_steps_in(old db, thread_id))

  claim if succeeds {
    db.outcomes.row(thread_id) is some(left)
      and left == was[..was.size - 1]
      and db.threads.row(thread_id)?.last_active == (old db.threads).row(thread_id)?.last_active
  }

  claim every id: Text {
    id == thread_id or db.outcomes.row(id) == (old db.outcomes).row(id)
  }

  _ = access.own_thread(db, user, thread_id)
  seen_count.check_unchanged(
    db.outcome_steps(thread_id),
    "This thread's outcome has changed since you saw it, so nothing was undone.",
  )
  if undo_refusal(db, thread_id, now) is some(reason) { fail calls.invalid(reason) }

  var history = db.history(thread_id)
  latest = history.pop() else panic("a thread with no outcome is refused")
  slip = Slip { place: history.size, recorded: latest.change.recorded }
  db.slips.put(thread_id, db.slips_of(thread_id) + [slip])
  db.outcomes.put(thread_id, history)
  db.add_revision(thread_id)
}

// This isn't part of `threads.one`, since a page runs a query that takes `now` every two seconds.
export query may_undo(user: User, db: State, now: Now, thread_id: Text) -> Bool {
  claim succeeds and result == can_undo(db, user, thread_id, now)

  db.threads.get(thread_id) is some(thread)
    and access.is_starter(user, thread)
    and undo_refusal(db, thread_id, now) is none
}

spec fn can_undo(db: State, user: User, id: Str, now: Moment) -> Bool {
  history = db.outcomes.row(id) else []
  db.threads.row(id)?.starter_id == user.id
    and (db.told.row(id) else 0) < history.size
    and now - history[history.size - 1].change.recorded < 1h
}

// Says why its starter can't undo the thread's latest outcome, or is none if they can.
fn undo_refusal(db: State, thread_id: Str, now: Moment) -> Str? {
  history = db.history(thread_id)
  latest = history.last() else return "This thread has no outcome to undo."
  if now - latest.change.recorded >= 1h {
    return "An outcome can only be undone within an hour. Record a change instead."
  }

  if db.told.get(thread_id) is some(told) and told >= history.size {
    return "The digest has reported this outcome, so it can't be undone. Record a change instead."
  }

  none
}

// A call that's late, or a line that's old, can't be taken for a current one. No change lowers a
// thread's outcome steps, and one that leaves them the same leaves every verdict and date the same.
pub proof fn steps_never_repeat(before: State, after: State, tx: Tx, id: Text) {
  require after.outcomes.has_same_origin(before.outcomes)
  require after.slips.has_same_origin(before.slips) and after.threads.row(id) is not none
  require forum_rules.outcomes_are_only_added(before, after)
  require forum_rules.starters_undo_fresh_outcomes(before, after, tx)
  claim outcome_steps_in(after, id) >= outcome_steps_in(before, id)
  claim if outcome_steps_in(after, id) == outcome_steps_in(before, id) {
    (after.outcomes.row(id) else []).map(it => it.change)
      == (before.outcomes.row(id) else []).map(it => it.change)
  }

  (was, now) = (before.outcomes.row(id) else [], after.outcomes.row(id) else [])
  if (after.slips.row(id)?.size else 0) == (before.slips.row(id)?.size else 0) {
    prove was.size <= now.size
    prove now[..was.size].map(it => it.change) == was.map(it => it.change)
  } else {
    prove (after.slips.row(id)?.size else 0) == (before.slips.row(id)?.size else 0) + 1
    prove now.size == was.size - 1
  }
}
