// Turning the editors' manuscript into an issue.
import calls { Seen }
import server/backend { Staff, Tx }
import server/jobs
import ../share/limits { max_picks }
import ./access
import ./account
import ./back_issues { is_last_issue_with }
import ./digest { Contents }
import ./digest_rules
import ./issue { Issue, Story }
import ./lineup { has_a_place, outcome_steps_in }
import ./mailing
import ./manuscript { Manuscript }
import ./state { State }

pub type Preview = ready(Contents) | blocked(number: Int, obstacles: List<Text>)

export query preview(editor: Staff, db: State) -> Preview {
  claim succeeds and (result is :ready(_)) == is_ready(db, access.next_manuscript(db, editor))

  number = lineup.next_number(db)
  manuscript = access.next_manuscript(db, editor)
  found = obstacles(db, manuscript)
  if not found.is_empty() { return :blocked(number, found) }

  // An issue's contents leave out its date, so any will do.
  issue = assemble(db, manuscript, editor.id, Moment.epoch())
  :ready(digest.contents_of(number, issue))
}

// An issue is ready once it has a title, a story and no more than six picks, and every story has an
// up-to-date line.
spec fn is_ready(db: State, manuscript: Manuscript) -> Bool {
  manuscript.heading is not none
    and lineup.pick_count(db, manuscript) <= 6
    and (any id: Text { has_a_place(db, manuscript, id) })
    and every id: Text {
      if has_a_place(db, manuscript, id) {
        manuscript.write_ups.get(id)?.outcome_steps == outcome_steps_in(db, id)
      }
    }
}

// The issue is assembled again here, in the change that saves it. So an outcome is either recorded
// before that, and holds this issue up, or after it, and is owed by the next.
export mutation publish(editor: Staff, edit db: State, edit tx: Tx, seen: Seen<Contents>) {
  // What's saved is what the editor previewed, and a preview that's still current isn't refused.
  claim if succeeds {
    db.issues.row(seen.value.number) is some(saved) and digest.shows_issue(seen.value, saved)
  }

  claim if back_issues.are_numbered_from_one(old db) and editor.id == tx.user_id {
    if preview(editor, old db) returns current { succeeds == (current == :ready(seen.value)) }
  }

  // It saves no row and no job for each reader, so it needs no more room for having many.
  claim identical(db.outbox, old db.outbox) and identical(db.readers, old db.readers)
  claim never uses jobs.Queue.add

  // These shorten the proofs of `State.rules`.
  claim identical(db.threads, old db.threads)
    and identical(db.outcomes, old db.outcomes)
    and identical(db.slips, old db.slips)
  claim db.issues.has_same_origin(old db.issues) and db.told.has_same_origin(old db.told)
  claim if succeeds { digest_rules.changes_are_told_once(old db, db) }
  claim if succeeds { digest_rules.only_stories_settle(old db, db) }

  number = seen.value.number
  manuscript = access.manuscript_for(db, editor, number)
  if obstacles(db, manuscript).first() is some(obstacle) { fail calls.invalid(obstacle) }

  issue = assemble(db, manuscript, tx.user_id, tx.now)
  seen.check_unchanged(
    digest.contents_of(number, issue),
    "The issue has changed since you read it. Read it again before you publish.",
  )

  mark_as_told(edit db, issue.stories)
  mailing.begin(edit db, tx, number, issue)
  db.issues.insert(number, issue)
  db.manuscripts.remove(number)
}

fn mark_as_told(edit db: State, stories: [Story]) {
  for done, story in stories {
    invariant every id: Text {
      if stories[..done].any(it => it.thread_id == id) {
        db.told.row(id) == db.history(id).size
      } else {
        db.told.row(id) == (old db.told).row(id)
      }
    }

    db.told.put(story.thread_id, db.history(story.thread_id).size)
  }
}

// Says why the next issue can't be published yet. It's empty if it can.
pub fn obstacles(db: State, manuscript: Manuscript) -> List<Text> {
  ids = lineup.thread_ids(db, manuscript)
  var found = ids.filter_map(id => story_obstacle(db, manuscript, id))
  if ids.is_empty() { found.push("The issue needs at least one story.") }
  if manuscript.heading is none { found.push("The issue needs a title.") }

  // A pick gives up its place while it's a follow-up, and an undo can then make it a pick again.
  picks = lineup.picks(db, manuscript).size
  if picks > max_picks {
    found.insert(
      0,
      "The issue has {picks} picks, and room for {max_picks}. Take out {picks - max_picks}.",
    )
  }

  found
}

fn story_obstacle(db: State, manuscript: Manuscript, id: Str) -> Text? {
  title = db.threads.get(id)?.title else panic("every thread in the lineup exists")
  match lineup.progress(db, manuscript, id) {
    :unwritten if lineup.is_owed(db, id) => "“{title}” has a new outcome, and needs its follow-up."
    :unwritten => "“{title}” needs a line."
    :outdated if db.was_undone(id) =>
      "“{title}” has had an outcome undone since its line was saved."
    :outdated => "“{title}” has a newer outcome than its line."
    :ready => none
  }
}

fn assemble(db: State, manuscript: Manuscript, editor_id: Str, now: Moment) -> Issue {
  // Readers never get a line that was saved before its thread's latest outcome or undo.
  proved require every id in lineup.thread_ids(db, manuscript) {
    manuscript.write_ups.get(id)?.outcome_steps == outcome_steps_in(db, id)
  }

  heading = manuscript.heading else panic("a missing title is an obstacle")
  Issue {
    title: heading.title,
    introduction: heading.introduction,
    editor: account.name_of(db, editor_id),
    published: now,
    stories: stories_about(db, manuscript, lineup.thread_ids(db, manuscript)),
  }
}

fn stories_about(db: State, manuscript: Manuscript, ids: [Text]) -> List<Story> {
  claim result.size == ids.size
  claim every i in 0..ids.size {
    result[i].thread_id == ids[i]
      and has_the_news(db, result[i])
      and has_the_background(db, result[i])
      and has_the_wording(manuscript, result[i])
  }

  var stories = List<Story>()
  for id in ids { stories.push(story_about(db, manuscript, id)) }
  stories
}

// Whether a story has just those changes of its thread that no issue has reported.
spec fn has_the_news(db: State, story: Story) -> Bool {
  history = db.outcomes.row(story.thread_id) else []
  told = db.told.row(story.thread_id) else 0
  told + story.changes.size == history.size
    and every i in 0..story.changes.size { story.changes[i] == history[told + i].change }
}

// Whether a story names the last issue that had its thread, and the last verdict that was reported.
spec fn has_the_background(db: State, story: Story) -> Bool {
  history = db.outcomes.row(story.thread_id) else []
  told = db.told.row(story.thread_id) else 0
  is_last_issue_with(db, story.thread_id, story.previous_issue)
    and story.verdict_before == (history.get(told - 1)?.change.verdict else :open)
}

spec fn has_the_wording(manuscript: Manuscript, story: Story) -> Bool {
  manuscript.write_ups.get(story.thread_id) is some(write_up)
    and (story.headline, story.line) == (write_up.wording.headline, write_up.wording.line)
}

fn story_about(db: State, manuscript: Manuscript, id: Str) -> Story {
  claim result.thread_id == id and has_the_news(db, result) and has_the_background(db, result)
  claim has_the_wording(manuscript, result)

  write_up = manuscript.write_ups.get(id) else panic("a missing line is an obstacle")
  already_told = db.history(id)[..(db.told.get(id) else 0)]
  Story {
    thread_id: id,
    headline: write_up.wording.headline,
    line: write_up.wording.line,
    previous_issue: last_issue_with(db, id),
    verdict_before: already_told.last()?.change.verdict else :open,
    changes: lineup.untold(db, id).map(outcome => outcome.change),
  }
}

fn last_issue_with(db: State, id: Str) -> Int? {
  claim is_last_issue_with(db, id, result)

  db.issues.all_with_key(it => it.thread, id).keys().max()
}
