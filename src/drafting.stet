// The changes that editors make to the next issue. Each says which issue it's meant for, so that
// one which arrives after that was published doesn't land in the one after.
import calls { Edit, Seen }
import server/backend { Staff, User }
import server/private_rows { Private }
import ../share/limits { max_picks }
import ../share/ordering
import ./access
import ./lineup
import ./manuscript { Heading, Manuscript, Wording, WriteUp }
import ./state { State }

export mutation set_heading(
  editor: Staff,
  edit db: State,
  number: Int,
  change: Edit<Heading?>,
) -> Heading? {
  manuscript = access.manuscript_for(db, editor, number)
  heading = change.over(manuscript.heading)
  save(edit db, editor, Manuscript { ..manuscript, heading })
  heading
}

export mutation pick(editor: Staff, edit db: State, number: Int, thread_id: Text) {
  var manuscript = access.manuscript_for(db, editor, number)
  _ = access.thread(db, User.of_staff(editor), thread_id)
  if lineup.thread_ids(db, manuscript).has(thread_id) { return }
  if lineup.picks(db, manuscript).size >= max_picks {
    fail calls.invalid("This issue already has {max_picks} picks. Take one out to make room.")
  }

  manuscript.picks.push(thread_id)
  save(edit db, editor, manuscript)
}

// What was written about the thread is kept, in case it's picked again for this issue.
export mutation take_out(editor: Staff, edit db: State, number: Int, thread_id: Text) {
  var manuscript = access.manuscript_for(db, editor, number)
  if lineup.is_owed(db, thread_id) {
    fail calls.invalid("Its outcome has changed since it was featured, so it has to stay in.")
  }

  manuscript.picks.retain(id => id != thread_id)
  save(edit db, editor, manuscript)
}

// Puts a pick in front of another, or last if `ahead_of` is none.
export mutation move(editor: Staff, edit db: State, number: Int, thread_id: Text, ahead_of: Text?) {
  var manuscript = access.manuscript_for(db, editor, number)
  if not lineup.picks(db, manuscript).has(thread_id) {
    fail calls.invalid("That thread is no longer among the picks.")
  }

  ordering.move(edit manuscript.picks, thread_id, ahead_of)
  save(edit db, editor, manuscript)
}

// `seen_count` is the `outcome_steps` that the editor's desk had. Open pages send it by that name.
export mutation write_up(
  editor: Staff,
  edit db: State,
  number: Int,
  thread_id: Text,
  seen_count: Seen<Int>,
  change: Edit<Wording?>,
) -> Wording? {
  spec was = access.next_manuscript(old db, editor).write_ups

  // The line is the one that the editor sent, and is marked with the steps that they were shown.
  claim if succeeds {
    access.next_manuscript(db, editor).write_ups.get(thread_id) is some(saved)
      and saved.wording == change.over(was.get(thread_id)?.wording)
      and saved.outcome_steps == seen_count.value
      and saved.outcome_steps == lineup.outcome_steps_in(db, thread_id)
  }

  claim if succeeds {
    every id: Text {
      id == thread_id or access.next_manuscript(db, editor).write_ups.get(id) == was.get(id)
    }
  }

  var manuscript = access.manuscript_for(db, editor, number)
  if not lineup.thread_ids(db, manuscript).has(thread_id) {
    fail calls.invalid("That thread is no longer in this issue.")
  }

  outcome_steps = db.outcome_steps(thread_id)
  seen_count.check_unchanged(
    outcome_steps,
    "Its outcome has just changed. Read that, and save again.",
  )
  wording = change.over(manuscript.write_ups.get(thread_id)?.wording)
    else fail calls.invalid("Write a headline and a line.")

  manuscript.write_ups[thread_id] = WriteUp { wording, outcome_steps }
  db.manuscripts.put(number, Private("editors", manuscript))
  wording
}

// Saves anything but a line. So no other change can reword one, or mark it as up to date.
fn save(edit db: State, editor: Staff, take manuscript: Manuscript) {
  proved require manuscript.write_ups == access.next_manuscript(db, editor).write_ups

  db.manuscripts.put(lineup.next_number(db), Private("editors", manuscript))
}
