// What someone who reads every issue can rely on. Each of the digest's rules is about one change,
// and trusts the counts in `told`. This proves that together they leave no gap.
import ../share/verdicts { Change }
import ./digest_rules
import ./forum_rules
import ./issue { Story }
import ./state { State }

pub spec fn are_faithful(db: State) -> Bool {
  are_numbered_from_one(db) and every id: Text { is_remembered(db, id) and is_told_once(db, id) }
}

pub spec fn are_numbered_from_one(db: State) -> Bool {
  every number: Int {
    (db.issues.row(number) is not none) == (1 <= number <= db.issues.size())
  }
}

// A thread counts as featured just if some issue has a story about it.
spec fn is_remembered(db: State, id: Str) -> Bool {
  (db.told.row(id) is not none) == (any number: Int { has_story(db, number, id) })
    and (db.told.row(id) is none or db.threads.row(id) is not none)
}

// Read in order, the issues give each of a thread's changes once, up to those that are still owed.
spec fn is_told_once(db: State, id: Str) -> Bool {
  told = db.told.row(id) else 0
  told <= recorded(db, id).size
    and printed(db, id, through: db.issues.size()) == recorded(db, id)[..told]
}

spec fn recorded(db: State, id: Str) -> [Change] {
  (db.outcomes.row(id) else []).map(it => it.change)
}

spec fn printed(db: State, id: Str, through: Int) -> [Change] {
  decreases through

  if through <= 0 { return [] }
  printed(db, id, through - 1) + printed_in(db.issues.row(through)?.stories else [], id)
}

spec fn printed_in(stories: [Story], id: Str) -> [Change] {
  stories.filter(it => it.thread_id == id).flat_map(it => it.changes)
}

pub spec fn show_what_was_owed(before: State, after: State) -> Bool {
  every story in new_stories(before, after) { is_shown_rightly(before, after, story) }
}

// A new story is shown as a follow-up just if it was owed, and starts from the last verdict that
// readers saw.
spec fn is_shown_rightly(before: State, after: State, story: Story) -> Bool {
  so_far = printed(before, story.thread_id, through: before.issues.size())
  story.is_follow_up() == digest_rules.was_owed(before, after, story.thread_id)
    and story.verdict_before == (so_far.last()?.verdict else :open)
}

spec fn new_stories(before: State, after: State) -> [Story] {
  after.issues.row(before.issues.size() + 1)?.stories else []
}

pub spec fn is_last_issue_with(db: State, thread_id: Str, last: Int?) -> Bool {
  (if last is some(number) { has_story(db, number, thread_id) }) and every number: Int {
    if has_story(db, number, thread_id) { last is some(latest) and number <= latest }
  }
}

pub spec fn has_story(db: State, number: Int, thread_id: Str) -> Bool {
  db.issues.row(number) is some(issue) and issue.stories.any(it => it.thread_id == thread_id)
}

// The proofs begin with an empty store. This tests the same things as `are_faithful`, for rows that
// another release saved.
pub fn pass_audit(db: State) -> Bool {
  var printed_by_thread = Map<Text, List<Change>>()
  for row in db.issues.all() {
    if not (1 <= row.key() <= db.issues.size()) { return false }
    for story in row.value().stories {
      printed_by_thread.get_or_insert(story.thread_id, []).extend(story.changes)
    }
  }

  printed_by_thread.size == db.told.size() and printed_by_thread.all((id, changes) => {
    history = db.history(id).map(it => it.change)
    db.threads.has(id)
      and db.told.get(id) == changes.size
      and changes.size <= history.size
      and history[..changes.size] == changes
  })
}

// ## Proofs

spec fn are_one_change(before: State, after: State) -> Bool {
  after.issues.has_same_origin(before.issues)
    and after.told.has_same_origin(before.told)
    and after.outcomes.has_same_origin(before.outcomes)
    and after.slips.has_same_origin(before.slips)
    and after.threads.has_same_origin(before.threads)
}

pub proof fn start_out_faithful() { claim are_faithful(State {}) }

pub proof fn stay_faithful(before: State, after: State) {
  require are_one_change(before, after) and are_faithful(before)
  require forum_rules.outcomes_are_only_added(before, after)
  require digest_rules.reported_outcomes_stay(before, after)
  require digest_rules.issues_come_in_order(before, after)
  require digest_rules.featured_threads_stay(before, after)
  require digest_rules.stories_have_threads(before, after)
  require digest_rules.changes_are_told_once(before, after)
  require digest_rules.only_stories_settle(before, after)
  require every story in new_stories(before, after) {
    is_last_issue_with(before, story.thread_id, story.previous_issue)
      and digest_rules.gives_last_verdict(before, story)
  }

  claim are_faithful(after) and show_what_was_owed(before, after)

  only_the_next_is_added(before, after)
  prove every id: Text { is_remembered(after, id) } by { stays_remembered(before, after, id) }
  prove every id: Text { is_told_once(after, id) } by { stays_told_once(before, after, id) }
  prove every story in new_stories(before, after) { is_shown_rightly(before, after, story) } by {
    owed_story_is_follow_up(before, after, story)
  }
}

proof fn only_the_next_is_added(before: State, after: State) {
  require are_numbered_from_one(before) and after.issues.has_same_origin(before.issues)
  require digest_rules.issues_come_in_order(before, after)
  claim after.issues.differs_only_at(before.issues, before.issues.size() + 1)
  claim are_numbered_from_one(after)

  prove every n: Int {
    if n != before.issues.size() + 1 { after.issues.row(n) == before.issues.row(n) }
  }

  prove after.issues.differs_only_at(before.issues, before.issues.size() + 1)
}

proof fn stays_remembered(before: State, after: State, id: Text) {
  require are_one_change(before, after) and are_numbered_from_one(before)
  require is_remembered(before, id)
  require digest_rules.issues_come_in_order(before, after)
  require digest_rules.featured_threads_stay(before, after)
  require digest_rules.stories_have_threads(before, after)
  require digest_rules.changes_are_told_once(before, after)
  require digest_rules.only_stories_settle(before, after)
  claim is_remembered(after, id)

  only_the_next_is_added(before, after)
  if has_story(after, before.issues.size() + 1, id) {
    prove after.told.row(id) is not none and after.threads.row(id) is not none
  } else {
    prove after.told.row(id) == before.told.row(id)
    prove every number: Int {
      has_story(after, number, id) == has_story(before, number, id)
    }
  }
}

proof fn stays_told_once(before: State, after: State, id: Text) {
  require are_one_change(before, after) and are_numbered_from_one(before)
  require is_remembered(after, id) and is_told_once(before, id)
  require forum_rules.outcomes_are_only_added(before, after)
  require digest_rules.reported_outcomes_stay(before, after)
  require digest_rules.issues_come_in_order(before, after)
  require digest_rules.changes_are_told_once(before, after)
  require digest_rules.only_stories_settle(before, after)
  claim is_told_once(after, id)

  (count, told) = (before.issues.size(), before.told.row(id) else 0)
  stories = new_stories(before, after)
  only_the_next_is_added(before, after)
  same_issues_print_the_same(before, after, id, count)
  prove printed(after, id, after.issues.size())
    == printed(before, id, count) + printed_in(stories, id)
  prove if before.told.row(id) is not none {
    after.told.row(id) is not none and after.threads.row(id) is not none
  }

  told_changes_stay(before, after, id)
  one_story_prints_all(stories, id)
  if stories.any(it => it.thread_id == id) {
    prove after.told.row(id) == recorded(after, id).size
    prove printed_in(stories, id) == recorded(after, id)[told..]
  } else {
    prove after.told.row(id) == before.told.row(id)
  }
}

proof fn told_changes_stay(before: State, after: State, id: Text) {
  spec told = before.told.row(id) else 0

  require are_one_change(before, after) and told <= recorded(before, id).size
  require told == 0 or after.threads.row(id) is not none
  require forum_rules.outcomes_are_only_added(before, after)
  require digest_rules.reported_outcomes_stay(before, after)

  claim told <= recorded(after, id).size
    and recorded(after, id)[..told] == recorded(before, id)[..told]
}

proof fn owed_story_is_follow_up(before: State, after: State, story: Story) {
  require is_remembered(before, story.thread_id) and is_told_once(before, story.thread_id)
  require digest_rules.tells_what_is_new(before, after, story)
  require is_last_issue_with(before, story.thread_id, story.previous_issue)
  require digest_rules.gives_last_verdict(before, story)
  claim is_shown_rightly(before, after, story)

  prove (story.previous_issue is none) == (before.told.row(story.thread_id) is none)
}

proof fn same_issues_print_the_same(one: State, other: State, id: Str, through: Int) {
  require every number in 1..through + 1 { one.issues.row(number) == other.issues.row(number) }
  claim printed(one, id, through) == printed(other, id, through)
  decreases through

  if through > 0 { same_issues_print_the_same(one, other, id, through - 1) }
}

proof fn one_story_prints_all(stories: [Story], id: Str) {
  require stories.all_distinct(it => it.thread_id)
  claim every story in stories {
    if story.thread_id == id { printed_in(stories, id) == story.changes }
  }

  claim if not stories.any(it => it.thread_id == id) { printed_in(stories, id).is_empty() }

  if stories.size > 0 { one_story_prints_all(stories[..stories.size - 1], id) }
}
