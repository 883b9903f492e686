// What the server saves, and the rules that it follows. Rows are held in memory, and each change is
// synced to a log on disk before the reply is sent.
import server/members
import server/private_rows { Private }
import server/saved_state
import server/store
import ../share/verdicts { Change, Verdict }
import ../share/writing
import ./back_issues
import ./digest_rules
import ./forum_rules
import ./issue { Issue, IssueIndexes }
import ./manuscript { Manuscript }
import ./reader { Backlog, BacklogIndexes, Reader, ReaderIndexes, Request, RequestIndexes, Tally }
import ./reader_rules
import ./roles { Role }
import ./spelling

// A form shows the message that follows each `where`.
pub type UserName = Text where writing.fits(it, 100), "Enter a name of up to 100 characters."

// This isn't a unique index, since two names can share a key, and some accounts already shared a
// name before that was refused.
pub data NameIndexes { spelling: store.Index<Text> }

pub NameIndexes is store.Indexes<Text, UserName> {
  fn add_keys(edit self, _id: Text, name: UserName) { @spelling.add(spelling.key(name)) }
}

pub type Title = Text where writing.fits(it, 120), "Enter a title of up to 120 characters."

pub type PostText = Text
  where writing.fits(it, 5_000), "Write something, in up to 5,000 characters."

pub data Thread {
  title: Title,
  starter_id: Text,
  started: Moment,
  last_active: Moment,
  revision: Int = 0,  // goes up with each change to its title, posts or outcomes
}

pub data ThreadIndexes { last_active: store.Index<Moment> }

pub ThreadIndexes is store.Indexes<Text, Thread> {
  fn add_keys(edit self, _id: Text, thread: Thread) { @last_active.add(thread.last_active) }
}

// A post is saved as a private row, whose owner is its author. `next_issue` is the issue that was
// being prepared when it was written, so "since the last issue" doesn't depend on the clock.
pub data Post { text: PostText, written: Moment, next_issue: Int, is_edited: Bool = false }

pub data PostIndexes { next_issue: store.Index<Int>, written: store.Index<Moment> }

pub PostIndexes is store.Indexes<(Text, Text), Private<Post>> {
  fn add_keys(edit self, _key: (Text, Text), post: Private<Post>) {
    @next_issue.add(post.read_for_index(@next_issue).next_issue)
    @written.add(post.read_for_index(@written).written)
  }
}

pub type Note = Text where writing.fits(it, 500), "Say what happened, in up to 500 characters."

pub data Outcome { change: Change, note: Note }

// What's kept of an outcome that was undone. `place` counts its thread's outcomes from 0.
pub data Slip { place: Size, recorded: Moment }

pub type State {
  // By user id. Show these to others, and not email addresses.
  pub names: store.Table<Text, UserName, store.InMemory, NameIndexes> = store.Table(),
  pub threads: store.Table<Text, Thread, store.InMemory, ThreadIndexes> = store.Table(),  // by id

  // By the thread's id and then the post's, which puts them in the order that they were written.
  pub posts: store.Table<(Text, Text), Private<Post>, store.InMemory, PostIndexes> = store.Table(),

  // Each post of the last 24 hours, even one that has been removed. The key is its author's id, its
  // time and its id, and the row is its thread's id. Older ones go when their author next posts.
  pub recent_posts: store.Table<(Text, Moment, Text), Text> = store.Table(),

  // Every outcome that has been recorded and not undone, oldest first, by the thread's id.
  pub outcomes: store.Table<Text, List<Outcome>> = store.Table(),

  // By the thread's id, in the order that they were undone.
  pub slips: store.Table<Text, List<Slip>> = store.Table(),

  // By number, from 1. These are all that a visitor may see.
  pub issues: store.Table<Int, Issue, store.InMemory, IssueIndexes> = store.Table(),

  // For each thread that has been featured, how many of its outcomes the digest has reported. The
  // rest are owed a mention.
  pub told: store.Table<Text, Size> = store.Table(),

  // By the issue's number. Only the next issue has one.
  pub manuscripts: store.Table<Int, Private<Manuscript>> = store.Table(),

  // By address, in lower case. No query sends anyone an address.
  pub readers: store.Table<Text, Reader, store.InMemory, ReaderIndexes> = store.Table(),

  // By the hash of the code in the request's link.
  pub requests: store.Table<Text, Request, store.InMemory, RequestIndexes> = store.Table(),

  // By the issue's number, until all of its mail has been queued.
  pub backlogs: store.Table<Int, Backlog, store.InMemory, BacklogIndexes> = store.Table(),

  // Each mail that's queued, by its issue's number and its address. What goes in it is worked out
  // as it's sent, so it can't have anything that its reader has stopped.
  pub outbox: store.Table<(Int, Text), ()> = store.Table(),

  // By the issue's number, for each that had a reader.
  pub tallies: store.Table<Int, Tally> = store.Table(),
}

pub State is store.Tables

pub fn State.history(self, thread_id: Str) -> List<Outcome> { @outcomes.get(thread_id) else [] }

pub fn State.verdict(self, thread_id: Str) -> Verdict {
  @history(thread_id).last()?.change.verdict else :open
}

pub fn State.slips_of(self, thread_id: Str) -> List<Slip> { @slips.get(thread_id) else [] }

// How many times an outcome has been recorded or undone in this thread, so a slip counts twice.
// Unlike the size of its history, this never comes back to a number that it had before.
pub fn State.outcome_steps(self, thread_id: Str) -> Int {
  @history(thread_id).size + 2 * @slips_of(thread_id).size
}

// Whether the last of those steps was an undo.
pub fn State.was_undone(self, thread_id: Str) -> Bool {
  @slips_of(thread_id).last()?.place == @history(thread_id).size
}

pub fn State.add_revision(edit self, thread_id: Str) {
  thread = @threads.get(thread_id) else panic("only a thread that exists can change")
  @threads.put(thread_id, Thread { ..thread, revision: thread.revision + 1 })
}

pub const database = saved_state.Database<State>.new()

// Users sign in with an email address that they've shown is theirs. Their session is in a cookie.
pub const store_options: saved_state.Options = saved_state.Options {
  members: members.Options {
    token_transport: :cookie,
    names: :confirmed_emails,
    // So that an admin who leaves can be removed by another. Any admin can then demote or disable
    // the rest, so say that in your README.
    top_role: Role.admin.rank(),
  },
}

pub State is saved_state.Stored {
  keeps_members = true
  keeps_jobs = true
  staff_role = Role.editor.rank()  // The lowest rank for an export that takes `Staff`.

  // This runs after every change, whichever mutation, job or sign-up made it. If a rule is broken,
  // nothing is saved.
  fn rules(before: State, after: State, edit tx: saved_state.Tx) {
    // A new table won't compile until it's listed here, as a reminder to give it rules.
    State {
      names,
      threads: _,
      posts: _,
      recent_posts: _,
      outcomes: _,
      slips: _,
      issues: _,
      told: _,
      manuscripts: _,
      readers: _,
      requests: _,
      backlogs: _,
      outbox: _,
      tallies: _,
    } = after

    only_own_name = names.all_changes(before.names, (member_id, _, _) => member_id == tx.user_id)
    tx.guard_rule(
      "only an editor can set someone else's name",
      only_own_name or tx.role >= Role.editor.rank(),
    )

    tx.guard_rule(
      "an editor never puts their own words in a member's name",
      forum_rules.names_stay_their_owners(before, after, tx),
    )

    tx.guard_rule(
      "a new name or thread title can be seen",
      forum_rules.labels_can_be_seen(before, after),
      message: "A name or a title needs something that people can see.",
    )

    tx.guard_rule(
      "a new name has no hidden characters",
      forum_rules.names_hide_nothing(before, after),
      message: "A name can't have hidden characters, such as blanks or direction marks.",
    )

    kept_names = tx.keeps_rule(
      "nobody gets another account's name",
      forum_rules.names_are_not_borrowed(before, after, tx),
    )
    proved require kept_names

    kept_authors = tx.keeps_rule(
      "nobody writes in someone else's name",
      forum_rules.authors_are_real(before, after, tx),
    )
    proved require kept_authors

    kept_counts = tx.keeps_rule(
      "each post is counted for 24 hours",
      forum_rules.posts_are_counted(before, after, tx),
    )
    proved require kept_counts

    kept_limit = tx.keeps_rule(
      "no member writes more than 100 posts in 24 hours",
      forum_rules.members_keep_to_the_limit(before, after, tx),
    )
    proved require kept_limit

    kept_words = tx.keeps_rule(
      "nobody changes someone else's words, and only an editor removes them",
      forum_rules.words_stay_their_authors(before, after, tx),
    )
    proved require kept_words

    kept_undoers = tx.keeps_rule(
      "only its starter undoes a thread's outcome, only the latest, and only within its hour",
      forum_rules.starters_undo_fresh_outcomes(before, after, tx),
    )
    proved require kept_undoers

    kept_reported = tx.keeps_rule(
      "an outcome that an issue has reported is never undone",
      digest_rules.reported_outcomes_stay(before, after),
    )
    proved require kept_reported

    kept_recorders = tx.keeps_rule(
      "only the person who started a thread records its outcome",
      forum_rules.starters_record_outcomes(before, after, tx),
    )
    proved require kept_recorders

    kept_outcomes = tx.keeps_rule(
      "an outcome is never rewritten",
      forum_rules.outcomes_are_only_added(before, after)
        and forum_rules.notes_are_only_taken_down(before, after, tx),
    )
    proved require kept_outcomes

    kept_revisions = tx.keeps_rule(
      "each change to a thread raises its revision",
      forum_rules.changes_raise_revisions(before, after),
    )
    proved require kept_revisions

    kept_publishers = tx.keeps_rule(
      "only an editor drafts or publishes an issue",
      digest_rules.editors_publish(before, after, tx),
    )
    proved require kept_publishers

    kept_issues = tx.keeps_rule(
      "a published issue never changes",
      digest_rules.issues_never_change(before, after),
    )
    proved require kept_issues

    kept_numbers = tx.keeps_rule(
      "issues are published one at a time, and numbered in order",
      digest_rules.issues_come_in_order(before, after),
    )
    proved require kept_numbers

    kept_stories = tx.keeps_rule(
      "an issue has at least one story",
      digest_rules.issues_have_stories(before, after),
    )
    proved require kept_stories

    kept_featured = tx.keeps_rule(
      "a featured thread is never deleted",
      digest_rules.featured_threads_stay(before, after),
    )
    proved require kept_featured

    kept_subjects = tx.keeps_rule(
      "a story is about a thread that exists",
      digest_rules.stories_have_threads(before, after),
    )
    proved require kept_subjects

    kept_complete = tx.keeps_rule(
      "no issue leaves out a featured thread whose outcome has changed",
      digest_rules.nothing_owed_is_left_out(before, after),
    )
    proved require kept_complete

    kept_order = tx.keeps_rule(
      "follow-ups take the first places",
      digest_rules.follow_ups_come_first(before, after),
    )
    proved require kept_order

    kept_once = tx.keeps_rule(
      "each change is mentioned exactly once",
      digest_rules.changes_are_told_once(before, after),
    )
    proved require kept_once

    kept_recall = tx.keeps_rule(
      "a story names the last issue that had its thread, and the verdict there",
      digest_rules.stories_recall_the_last(before, after),
    )
    proved require kept_recall

    kept_debts = tx.keeps_rule(
      "only a published story settles what is owed",
      digest_rules.only_stories_settle(before, after),
    )
    proved require kept_debts

    kept_signatures = tx.keeps_rule(
      "an issue has its publisher's name, and the time that it came out",
      digest_rules.publishers_sign(before, after, tx),
    )
    proved require kept_signatures

    kept_wording = tx.keeps_rule(
      "an issue has only the words that editors saved for it",
      digest_rules.words_are_the_editors(before, after, open),
    )
    proved require kept_wording

    kept_current = tx.keeps_rule(
      "no line is published that's older than its thread's outcome",
      digest_rules.lines_are_current(before, after, open),
    )
    proved require kept_current

    kept_readers = tx.keeps_rule(
      "an issue is owed to just those who want some of it",
      reader_rules.issues_are_owed_to_their_readers(before, after),
    )
    proved require kept_readers

    kept_backlogs = tx.keeps_rule(
      "mail is only owed as its issue is published",
      reader_rules.only_publishing_owes_mail(before, after),
    )
    proved require kept_backlogs

    kept_outbox = tx.keeps_rule(
      "each mail is queued once, as it leaves the backlog",
      reader_rules.mail_is_queued_once(before, after),
    )
    proved require kept_outbox

    kept_stops = tx.keeps_rule(
      "no mail waits for someone who has stopped all of it",
      reader_rules.stopped_mail_is_dropped(before, after),
    )
    proved require kept_stops

    kept_consent = tx.keeps_rule(
      "an address gets only what it has confirmed",
      reader_rules.topics_are_confirmed(before, after, tx),
    )
    proved require kept_consent

    kept_links = tx.keeps_rule(
      "a link to confirm works once, for 24 hours",
      reader_rules.links_work_once_for_a_day(before, after, tx),
    )
    proved require kept_links

    // Only the tests that break a rule on purpose skip the proofs.
    if not tx.skips_proof {
      proof {
        if back_issues.are_faithful(before) { back_issues.stay_faithful(before, after) }
      }

      proved require if back_issues.are_faithful(before) {
        back_issues.are_faithful(after) and back_issues.show_what_was_owed(before, after)
      }
    }
  }

  // A new release runs this as it starts, with an empty `before`. Once there's an issue, a change
  // doesn't need the audit, since the rules are proved to be enough.
  fn invariants(before: State, after: State, edit checks: saved_state.Checks) {
    checks.guard_rule(
      "the saved issues agree with the forum",
      before.issues.size() > 0 or back_issues.pass_audit(after),
    )

    checks.guard_rule("an issue's numbers add up", reader_rules.tallies_add_up(before, after))
  }
}

// A claim in main.stet keeps anything but the rules from calling this.
fn open(stored: Private<Manuscript>) -> Manuscript? {
  stored.read(private_rows.read_as(stored.owner))
}
