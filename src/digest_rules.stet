// The rules about the digest, which `State.rules` applies to every change. They share no helpers
// with the code that assembles an issue, so that one slip can't get into both.
import server/private_rows { Private }
import server/saved_state { Tx }
import ./back_issues { is_last_issue_with }
import ./issue { Issue, Story }
import ./manuscript { Heading, Manuscript, Wording }
import ./roles { Role }
import ./state { State }

// A manuscript is a private row, so `State.rules` lends these rules its way to `open` one.
pub fn enforce(
  before: State,
  after: State,
  edit tx: Tx,
  open: fn(Private<Manuscript>) -> Manuscript?,
) {
  // What stays, and who adds to it
  kept_reported = tx.keeps_rule(
    "an outcome that an issue has reported is never undone",
    reported_outcomes_stay(before, after),
  )
  proved require kept_reported

  kept_publishers =
    tx.keeps_rule("only an editor drafts or publishes an issue", editors_publish(before, after, tx))
  proved require kept_publishers

  kept_issues = tx.keeps_rule("a published issue never changes", issues_never_change(before, after))
  proved require kept_issues

  kept_numbers = tx.keeps_rule(
    "issues are published one at a time, and numbered in order",
    issues_come_in_order(before, after),
  )
  proved require kept_numbers

  kept_stories =
    tx.keeps_rule("an issue has at least one story", issues_have_stories(before, after))
  proved require kept_stories

  kept_featured =
    tx.keeps_rule("a featured thread is never deleted", featured_threads_stay(before, after))
  proved require kept_featured

  // Which stories an issue has, and what they report
  kept_subjects =
    tx.keeps_rule("a story is about a thread that exists", stories_have_threads(before, after))
  proved require kept_subjects

  kept_complete = tx.keeps_rule(
    "no issue leaves out a featured thread whose outcome has changed",
    nothing_owed_is_left_out(before, after),
  )
  proved require kept_complete

  kept_order =
    tx.keeps_rule("follow-ups take the first places", follow_ups_come_first(before, after))
  proved require kept_order

  kept_once =
    tx.keeps_rule("each change is mentioned exactly once", changes_are_told_once(before, after))
  proved require kept_once

  kept_recall = tx.keeps_rule(
    "a story names the last issue that had its thread, and the verdict there",
    stories_recall_the_last(before, after),
  )
  proved require kept_recall

  kept_debts =
    tx.keeps_rule("only a published story settles what is owed", only_stories_settle(before, after))
  proved require kept_debts

  // Whose words it has
  kept_signatures = tx.keeps_rule(
    "an issue has its publisher's name, and the time that it came out",
    publishers_sign(before, after, tx),
  )
  proved require kept_signatures

  kept_wording = tx.keeps_rule(
    "an issue has only the words that editors saved for it",
    words_are_the_editors(before, after, open),
  )
  proved require kept_wording

  kept_current = tx.keeps_rule(
    "no line is published that's older than its thread's outcome",
    lines_are_current(before, after, open),
  )
  proved require kept_current
}

// ## What each rule means

fn editors_publish(before: State, after: State, tx: Tx) -> Bool {
  is_editor = tx.role >= Role.editor.rank()
  after.issues.all_changes(before.issues, (_, _, _) => is_editor)
    and after.manuscripts.all_changes(before.manuscripts, (_, _, _) => is_editor)
}

fn issues_never_change(before: State, after: State) -> Bool {
  after.issues.all_old_rows(before.issues, _ => false)
}

// The other rules compare each new issue with what was saved before the change, so they wouldn't
// notice two that repeat each other.
pub fn issues_come_in_order(before: State, after: State) -> Bool {
  after.issues.all_changes(before.issues, (number, _, _) => number == before.issues.size() + 1)
}

fn issues_have_stories(before: State, after: State) -> Bool {
  after.issues.all_new_values(before.issues, it => it.stories.size, count => count > 0)
}

pub fn featured_threads_stay(before: State, after: State) -> Bool {
  after.threads.all_changes(before.threads, (id, _, thread) => {
    thread is not none or not after.told.has(id)
  })
}

pub fn reported_outcomes_stay(before: State, after: State) -> Bool {
  after.slips.all_changes(before.slips, (id, _, _) => {
    (before.told.get(id) else 0) <= (after.outcomes.get(id)?.size else 0)
  })
}

pub fn stories_have_threads(before: State, after: State) -> Bool {
  after.issues.all_changes(before.issues, (_, _, new_issue) => {
    (new_issue else return true).stories.all(story => after.threads.has(story.thread_id))
  })
}

fn nothing_owed_is_left_out(before: State, after: State) -> Bool {
  after.issues.all_changes(before.issues, (_, _, new_issue) => {
    issue = new_issue else return true
    before.told.all().keys().all(id => not was_owed(before, after, id) or mentions(issue, id))
  })
}

fn follow_ups_come_first(before: State, after: State) -> Bool {
  after.issues.all_changes(before.issues, (_, _, new_issue) => {
    stories = (new_issue else return true).stories
    every place in 1..stories.size {
      was_owed(before, after, stories[place - 1].thread_id)
        or not was_owed(before, after, stories[place].thread_id)
    }
  })
}

pub fn changes_are_told_once(before: State, after: State) -> Bool {
  after.issues.all_changes(before.issues, (_, _, new_issue) => {
    stories = (new_issue else return true).stories
    has_no_repeats(stories) and stories.all(story => tells_what_is_new(before, after, story))
  })
}

fn stories_recall_the_last(before: State, after: State) -> Bool {
  after.issues.all_changes(before.issues, (_, _, new_issue) => {
    stories = (new_issue else return true).stories
    stories.all(story => names_last_issue(before, story) and gives_last_verdict(before, story))
  })
}

pub fn only_stories_settle(before: State, after: State) -> Bool {
  number = before.issues.size() + 1
  after.told.all_changes(before.told, (id, _, _) => {
    not before.issues.has(number)
      and after.issues.get(number) is some(issue)
      and mentions(issue, id)
  })
}

fn publishers_sign(before: State, after: State, tx: Tx) -> Bool {
  after.issues.all_changes(before.issues, (_, _, new_issue) => {
    issue = new_issue else return true
    issue.editor == (before.names.get(tx.user_id) else "") and issue.published == tx.now
  })
}

fn words_are_the_editors(
  before: State,
  after: State,
  open: fn(Private<Manuscript>) -> Manuscript?,
) -> Bool {
  after.issues.all_changes(before.issues, (number, _, new_issue) => {
    draft = open(before.manuscripts.get(number) else return false) else return false
    Issue { title, introduction, stories, .. } = new_issue else return true
    draft.heading == Heading { title, introduction } and stories.all(story => {
      draft.write_ups.get(story.thread_id)?.wording
        == Wording { headline: story.headline, line: story.line }
    })
  })
}

fn lines_are_current(
  before: State,
  after: State,
  open: fn(Private<Manuscript>) -> Manuscript?,
) -> Bool {
  after.issues.all_changes(before.issues, (number, _, new_issue) => {
    draft = open(before.manuscripts.get(number) else return false) else return false
    (new_issue else return true).stories.all(story => {
      id = story.thread_id
      draft.write_ups.get(id)?.outcome_steps
        == (after.outcomes.get(id)?.size else 0) + 2 * (after.slips.get(id)?.size else 0)
    })
  })
}

// A story starts where its thread's last one ended, and leaves the next one to start where it ends.
pub fn tells_what_is_new(before: State, after: State, story: Story) -> Bool {
  history = after.outcomes.get(story.thread_id) else []
  told = before.told.get(story.thread_id) else 0
  after.told.get(story.thread_id) == history.size
    and told + story.changes.size == history.size
    and every i in 0..story.changes.size { story.changes[i] == history[told + i].change }
}

fn names_last_issue(before: State, story: Story) -> Bool {
  claim result == is_last_issue_with(before, story.thread_id, story.previous_issue)

  earlier = before.issues.all_with_key(it => it.thread, story.thread_id).keys()
  named = story.previous_issue else return earlier.is_empty()
  earlier.has(named) and earlier.all(number => number <= named)
}

pub fn gives_last_verdict(before: State, story: Story) -> Bool {
  told = before.told.get(story.thread_id) else 0
  if told == 0 { return story.verdict_before == :open }
  history = before.outcomes.get(story.thread_id) else []
  history.get(told - 1)?.change.verdict == story.verdict_before
}

// The outcomes come from `after`, so that one that's recorded in the same change counts too.
pub fn was_owed(before: State, after: State, thread_id: Str) -> Bool {
  before.told.get(thread_id) is some(told) and told < (after.outcomes.get(thread_id)?.size else 0)
}

fn mentions(issue: Issue, thread_id: Str) -> Bool {
  issue.stories.any(story => story.thread_id == thread_id)
}

fn has_no_repeats(stories: [Story]) -> Bool {
  every later in 0..stories.size {
    every earlier in 0..later { stories[earlier].thread_id != stories[later].thread_id }
  }
}
