// Taking down a member's words. They're overwritten, so no query or search has to hide them.
import calls { Seen }
import server/backend { Staff, Tx, User }
import ../share/removed
import ./access
import ./state { State, Thread }

export mutation title(editor: Staff, edit db: State, thread_id: Text, seen: Seen<Text>) {
  claim succeeds == ((old db.threads).row(thread_id)?.title == seen.value)
  claim if succeeds { db.threads.row(thread_id)?.title == removed.title }
  claim leaves_the_digest_alone(old db, db)

  thread = access.thread(db, User.of_staff(editor), thread_id)
  seen.check_unchanged(thread.title)
  db.threads.put(thread_id, Thread { ..thread, title: removed.title })
  db.add_revision(thread_id)
}

// `place` counts the thread's outcomes from 0, oldest first.
export mutation note(editor: Staff, edit db: State, thread_id: Text, place: Int, seen: Seen<Text>) {
  claim succeeds
    == ((old db.threads).row(thread_id) is not none
      and has_note(old db, thread_id, place, seen.value))
  claim if succeeds { has_note(db, thread_id, place, removed.note) }
  claim leaves_the_digest_alone(old db, db)

  _ = access.thread(db, User.of_staff(editor), thread_id)
  var history = db.history(thread_id)
  seen.check_unchanged(history.get(place)?.note else fail calls.not_found())
  history[place].note = removed.note
  db.outcomes.put(thread_id, history)
  db.add_revision(thread_id)
}

export mutation name(editor: Staff, edit db: State, edit tx: Tx, user_id: Text, seen: Seen<Text>) {
  claim if succeeds {
    (old db.names).row(user_id) == seen.value and db.names.row(user_id) == removed.name
  }

  claim leaves_the_digest_alone(old db, db)

  seen.check_unchanged(access.name_to_take_down(db, tx, editor, user_id))
  db.names.put(user_id, removed.name)
}

spec fn has_note(db: State, thread_id: Str, place: Int, words: Str) -> Bool {
  db.outcomes.row(thread_id) is some(history) and history.get(place)?.note == words
}

// What's owed, and whether a line is ready, depend only on what this keeps the same.
spec fn leaves_the_digest_alone(before: State, after: State) -> Bool {
  identical(after.issues, before.issues)
    and identical(after.told, before.told)
    and identical(after.manuscripts, before.manuscripts)
    and every id: Text {
      (was, now) = (before.outcomes.row(id) else [], after.outcomes.row(id) else [])
      now.size == was.size and every i in 0..was.size { now[i].change == was[i].change }
    }
}
