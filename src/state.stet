// What the server saves. Rows are held in memory, and each change is synced to a log on disk before
// the reply is sent.
import server/private_rows { Private }
import server/saved_state
import server/store
import ../share/verdicts { Change, Verdict }
import ../share/writing
import ./back_issues
import ./digest_rules
import ./forum_rules
import ./issue { Issue, IssueIndexes }
import ./manuscript { Manuscript }
import ./reader { Backlog, BacklogIndexes, Reader, ReaderIndexes, Request, RequestIndexes, Tally }
import ./reader_rules
import ./roles { Role }
import ./spelling

// A form shows the message that follows each `where`.
pub type UserName = Text where writing.fits(it, 100), "Enter a name of up to 100 characters."

// This isn't a unique index, since two names can share a key, and some accounts already shared a
// name before that was refused.
pub data NameIndexes { spelling: store.Index<Text> }

pub NameIndexes is store.Indexes<Text, UserName> {
  fn add_keys(edit self, _id: Text, name: UserName) { @spelling.add(spelling.key(name)) }
}

pub type Title = Text where writing.fits(it, 120), "Enter a title of up to 120 characters."

pub type PostText = Text
  where writing.fits(it, 5_000), "Write something, in up to 5,000 characters."

pub data Thread {
  title: Title,
  starter_id: Text,
  started: Moment,
  last_active: Moment,
  revision: Int = 0,  // goes up with each change to its title, posts or outcomes
}

pub data ThreadIndexes { last_active: store.Index<Moment> }

pub ThreadIndexes is store.Indexes<Text, Thread> {
  fn add_keys(edit self, _id: Text, thread: Thread) { @last_active.add(thread.last_active) }
}

// A post is saved as a private row, whose owner is its author. `next_issue` is the issue that was
// being prepared when it was written, so "since the last issue" doesn't depend on the clock.
pub data Post { text: PostText, written: Moment, next_issue: Int, is_edited: Bool = false }

pub data PostIndexes { next_issue: store.Index<Int>, written: store.Index<Moment> }

pub PostIndexes is store.Indexes<(Text, Text), Private<Post>> {
  fn add_keys(edit self, _key: (Text, Text), post: Private<Post>) {
    @next_issue.add(post.read_for_index(@next_issue).next_issue)
    @written.add(post.read_for_index(@written).written)
  }
}

pub type Note = Text where writing.fits(it, 500), "Say what happened, in up to 500 characters."

pub data Outcome { change: Change, note: Note }

// What's kept of an outcome that was undone. `place` counts its thread's outcomes from 0.
pub data Slip { place: Size, recorded: Moment }

pub type State {
  // By user id. Show these to others, and not email addresses.
  pub names: store.Table<Text, UserName, store.InMemory, NameIndexes> = store.Table(),
  pub threads: store.Table<Text, Thread, store.InMemory, ThreadIndexes> = store.Table(),  // by id

  // By the thread's id and then the post's, which puts them in the order that they were written.
  pub posts: store.Table<(Text, Text), Private<Post>, store.InMemory, PostIndexes> = store.Table(),

  // Each post of the last 24 hours, even one that has been removed. The key is its author's id, its
  // time and its id, and the row is its thread's id. Older ones go when their author next posts.
  pub recent_posts: store.Table<(Text, Moment, Text), Text> = store.Table(),

  // Every outcome that has been recorded and not undone, oldest first, by the thread's id.
  pub outcomes: store.Table<Text, List<Outcome>> = store.Table(),

  // By the thread's id, in the order that they were undone.
  pub slips: store.Table<Text, List<Slip>> = store.Table(),

  // By number, from 1. These are all that a visitor may see.
  pub issues: store.Table<Int, Issue, store.InMemory, IssueIndexes> = store.Table(),

  // For each thread that has been featured, how many of its outcomes the digest has reported. The
  // rest are owed a mention.
  pub told: store.Table<Text, Size> = store.Table(),

  // By the issue's number. Only the next issue has one.
  pub manuscripts: store.Table<Int, Private<Manuscript>> = store.Table(),

  // By address, in lower case. No query sends anyone an address.
  pub readers: store.Table<Text, Reader, store.InMemory, ReaderIndexes> = store.Table(),

  // By the hash of the code in the request's link.
  pub requests: store.Table<Text, Request, store.InMemory, RequestIndexes> = store.Table(),

  // By the issue's number, until all of its mail has been queued.
  pub backlogs: store.Table<Int, Backlog, store.InMemory, BacklogIndexes> = store.Table(),

  // Each mail that's queued, by its issue's number and its address. What goes in it is worked out
  // as it's sent, so it can't have anything that its reader has stopped.
  pub outbox: store.Table<(Int, Text), ()> = store.Table(),

  // By the issue's number, for each that had a reader.
  pub tallies: store.Table<Int, Tally> = store.Table(),
}

pub State is store.Tables

pub fn State.history(self, thread_id: Str) -> List<Outcome> { @outcomes.get(thread_id) else [] }

pub fn State.verdict(self, thread_id: Str) -> Verdict {
  @history(thread_id).last()?.change.verdict else :open
}

pub fn State.slips_of(self, thread_id: Str) -> List<Slip> { @slips.get(thread_id) else [] }

// How many times an outcome has been recorded or undone in this thread, so a slip counts twice.
// Unlike the size of its history, this never comes back to a number that it had before.
pub fn State.outcome_steps(self, thread_id: Str) -> Int {
  @history(thread_id).size + 2 * @slips_of(thread_id).size
}

// Whether the last of those steps was an undo.
pub fn State.was_undone(self, thread_id: Str) -> Bool {
  @slips_of(thread_id).last()?.place == @history(thread_id).size
}

pub fn State.add_revision(edit self, thread_id: Str) {
  thread = @threads.get(thread_id) else panic("only a thread that exists can change")
  @threads.put(thread_id, Thread { ..thread, revision: thread.revision + 1 })
}

pub const database = saved_state.Database<State>.new()

pub State is saved_state.Stored {
  keeps_members = true
  keeps_jobs = true
  staff_role = Role.editor.rank()  // The lowest rank for an export that takes `Staff`.

  // This runs after every change, whichever mutation, job or sign-up made it. If a rule is broken,
  // nothing is saved.
  fn rules(before: State, after: State, edit tx: saved_state.Tx) {
    // A new table won't compile until it's listed here, as a reminder to give it rules.
    State {
      names: _,
      threads: _,
      posts: _,
      recent_posts: _,
      outcomes: _,
      slips: _,
      issues: _,
      told: _,
      manuscripts: _,
      readers: _,
      requests: _,
      backlogs: _,
      outbox: _,
      tallies: _,
    } = after

    forum_rules.enforce(before, after, edit tx)
    digest_rules.enforce(before, after, edit tx, open)
    reader_rules.enforce(before, after, edit tx)

    // Only the tests that break a rule on purpose skip the proofs.
    if not tx.skips_proof {
      proof {
        if back_issues.are_faithful(before) { back_issues.stay_faithful(before, after) }
      }

      proved require if back_issues.are_faithful(before) {
        back_issues.are_faithful(after) and back_issues.show_what_was_owed(before, after)
      }
    }
  }

  // A new release runs this as it starts, with an empty `before`. Once there's an issue, a change
  // doesn't need the audit, since the rules are proved to be enough.
  fn invariants(before: State, after: State, edit checks: saved_state.Checks) {
    checks.guard_rule(
      "the saved issues agree with the forum",
      before.issues.size() > 0 or back_issues.pass_audit(after),
    )

    checks.guard_rule("an issue's numbers add up", reader_rules.tallies_add_up(before, after))
  }
}

// A claim in main.stet keeps anything but the rules from calling this.
fn open(stored: Private<Manuscript>) -> Manuscript? {
  stored.read(private_rows.read_as(stored.owner))
}
