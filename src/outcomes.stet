// Recording how a thread turned out.
import calls { Seen }
import unicode
import server/backend { Tx, User }
import ../share/verdicts { Change, Verdict }
import ./access
import ./state { Note, Outcome, State, Thread }

pub data ShownOutcome { verdict: Verdict, recorded: Moment, note: Text }

pub fn shown(history: [Outcome]) -> List<ShownOutcome> {
  history.map(it => ShownOutcome {
    verdict: it.change.verdict,
    recorded: it.change.recorded,
    note: it.note,
  })
}

// `seen_count` is the `outcome_steps` that the starter's screen had. It keeps a call that arrives
// late from overriding a newer outcome, or bringing back one that was undone.
export mutation record(
  user: User,
  edit db: State,
  edit tx: Tx,
  thread_id: Text,
  seen_count: Seen<Int>,
  verdict: Verdict,
  note: Note,
) {
  claim if succeeds {
    added = Outcome { change: Change { verdict, recorded: tx.now }, note }
    db.outcomes.row(thread_id) is some(saved)
      and saved == ((old db.outcomes).row(thread_id) else []) + [added]
  }

  thread = access.own_thread(db, user, thread_id)
  var history = db.history(thread_id)
  seen_count.check_unchanged(db.outcome_steps(thread_id))
  outcome = Outcome { change: Change { verdict, recorded: tx.now }, note }
  check_is_news(history, outcome)
  check_pace(history, tx.now)
  history.push(outcome)
  db.outcomes.put(thread_id, history)
  db.threads.put(thread_id, Thread { ..thread, last_active: tx.now })
  db.add_revision(thread_id)
}

// Each outcome may oblige the editor to write a story, so one that changes nothing is refused.
fn check_is_news(history: [Outcome], outcome: Outcome) {
  verdict = outcome.change.verdict
  if history.last() is some(latest) {
    if latest.change.verdict == verdict and words_of(latest.note) == words_of(outcome.note) {
      fail calls.invalid("That's already this thread's outcome.")
    }
  } else if verdict == :open {
    fail calls.invalid("This thread is already open.")
  }
}

fn words_of(note: Str) -> Text { unicode.nfc(unicode.words(note).join(" ")) }

const max_changes_per_day = 10

// Each change holds up the next issue and is printed in it for good. Without a limit, one thread
// could keep the digest from ever coming out.
fn check_pace(history: [Outcome], now: Moment) {
  if history.count(it => now - it.change.recorded < 24h) >= max_changes_per_day {
    fail calls.invalid(
      "This outcome has changed {max_changes_per_day} times in a day. Try again tomorrow."
    )
  }
}
