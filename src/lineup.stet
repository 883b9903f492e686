// Which threads go in the next issue, and in what order.
import ./digest_rules
import ./manuscript { Manuscript }
import ./state { Outcome, State }

pub fn next_number(db: State) -> Int { db.issues.size() + 1 }

// Whether the digest has featured this thread, and its outcome has changed since.
pub fn is_owed(db: State, thread_id: Str) -> Bool {
  db.told.get(thread_id) is some(told) and told < db.history(thread_id).size
}

// The outcomes that no issue has reported, oldest first.
pub fn untold(db: State, thread_id: Str) -> List<Outcome> {
  db.history(thread_id)[(db.told.get(thread_id) else 0)..]
}

// The oldest thread comes first.
pub fn follow_ups(db: State) -> List<Text> {
  claim result.all_distinct(id => id)
  claim every id: Text { result.has(id) == is_owed(db, id) }

  db.told.all().keys().filter(id => is_owed(db, id))
}

// A thread may have been deleted since it was picked, or have become a follow-up.
pub fn picks(db: State, manuscript: Manuscript) -> List<Text> {
  claim result.all_distinct(id => id)
  claim result.size == pick_count(db, manuscript)

  manuscript.picks.filter(id => db.threads.has(id) and not is_owed(db, id))
}

pub fn thread_ids(db: State, manuscript: Manuscript) -> List<Text> {
  claim result.all_distinct(id => id)
  claim every id: Text { result.has(id) == has_a_place(db, manuscript, id) }
  claim every id: Text {
    if is_owed(db, id) { result.has(id) }
  }

  claim every i in 1..result.size {
    if is_owed(db, result[i]) { is_owed(db, result[i - 1]) }
  }

  follow_ups(db) + picks(db, manuscript)
}

// The next issue has the threads that are owed, and the picks that haven't been deleted.
pub spec fn has_a_place(db: State, manuscript: Manuscript, id: Str) -> Bool {
  (db.told.row(id) is some(told) and told < (db.outcomes.row(id)?.size else 0))
    or (manuscript.picks.has(id) and db.threads.row(id) is not none)
}

// The picks that haven't been deleted, or become follow-ups.
pub spec fn pick_count(db: State, manuscript: Manuscript) -> Int {
  manuscript.picks.count(
    id => db.threads.row(id) is not none and not digest_rules.was_owed(db, db, id)
  )
}

// A line is outdated if one of the thread's outcomes has been recorded or undone since it was
// saved.
pub type Progress = unwritten | outdated | ready

pub fn progress(db: State, manuscript: Manuscript, thread_id: Str) -> Progress {
  write_up = manuscript.write_ups.get(thread_id) else return :unwritten
  if write_up.outcome_steps == db.outcome_steps(thread_id) { :ready } else { :outdated }
}

// The claims use this, so that they don't take `State.outcome_steps` on trust.
pub spec fn outcome_steps_in(db: State, id: Str) -> Int {
  undone = db.slips.row(id)?.size else 0
  recorded = (db.outcomes.row(id)?.size else 0) + undone
  recorded + undone
}
