// The rules about the forum, which `State.rules` applies to every change.
import unicode
import server/saved_state { Tx }
import ../share/removed
import ./roles { Role }
import ./spelling
import ./state { Slip, State }
import ./unseen

pub fn enforce(before: State, after: State, edit tx: Tx) {
  // Names and titles
  tx.guard_rule(
    "only an editor can set someone else's name",
    members_set_only_their_own_names(before, after, tx),
  )

  tx.guard_rule(
    "an editor never puts their own words in a member's name",
    names_stay_their_owners(before, after, tx),
  )

  tx.guard_rule(
    "a new name or thread title can be seen",
    labels_can_be_seen(before, after),
    message: "A name or a title needs something that people can see.",
  )

  tx.guard_rule(
    "a new name has no hidden characters",
    names_hide_nothing(before, after),
    message: "A name can't have hidden characters, such as blanks or direction marks.",
  )

  kept_names =
    tx.keeps_rule("nobody gets another account's name", names_are_not_borrowed(before, after, tx))
  proved require kept_names

  // Posts and threads
  kept_authors =
    tx.keeps_rule("nobody writes in someone else's name", authors_are_real(before, after, tx))
  proved require kept_authors

  kept_counts =
    tx.keeps_rule("each post is counted for 24 hours", posts_are_counted(before, after, tx))
  proved require kept_counts

  kept_limit = tx.keeps_rule(
    "no member writes more than 100 posts in 24 hours",
    members_keep_to_the_limit(before, after, tx),
  )
  proved require kept_limit

  kept_words = tx.keeps_rule(
    "nobody changes someone else's words, and only an editor removes them",
    words_stay_their_authors(before, after, tx),
  )
  proved require kept_words

  // Outcomes
  kept_undoers = tx.keeps_rule(
    "only its starter undoes a thread's outcome, only the latest, and only within its hour",
    starters_undo_fresh_outcomes(before, after, tx),
  )
  proved require kept_undoers

  kept_recorders = tx.keeps_rule(
    "only the person who started a thread records its outcome",
    starters_record_outcomes(before, after, tx),
  )
  proved require kept_recorders

  kept_outcomes = tx.keeps_rule(
    "an outcome is never rewritten",
    outcomes_are_only_added(before, after) and notes_are_only_taken_down(before, after, tx),
  )
  proved require kept_outcomes

  // All of a thread
  kept_revisions = tx.keeps_rule(
    "each change to a thread raises its revision",
    changes_raise_revisions(before, after),
  )
  proved require kept_revisions
}

// ## What each rule means

fn members_set_only_their_own_names(before: State, after: State, tx: Tx) -> Bool {
  tx.role >= Role.editor.rank()
    or after.names.all_changes(before.names, (id, _, _) => id == tx.user_id)
}

// An editor names only those who have yet to accept an invitation, and can take down any other
// name.
fn names_stay_their_owners(before: State, after: State, tx: Tx) -> Bool {
  after.names.all_changes(before.names, (id, old_name, new_name) => {
    id == tx.user_id
      or old_name is none
      or new_name is none
      or new_name == removed.name
      or tx.members.get(id)?.invited == true
  })
}

// An account may respell a name that it already shares. The only account that gives itself its
// first name as an admin is one that's added as the server starts.
fn names_are_not_borrowed(before: State, after: State, tx: Tx) -> Bool {
  after.names.all_changes(before.names, (id, old_name, new_name) => {
    if old_name is none and id == tx.user_id and tx.role >= Role.admin.rank() { return true }
    if new_name == removed.name { return true }
    name = new_name else return true
    after.names.all_with_key(it => it.spelling, spelling.key(name)).keys().all(holder => {
      theirs = after.names.get(holder) else return true
      holder == id
        or not spelling.are_same(name, theirs)
        or (old_name is some(was) and spelling.are_same(was, theirs))
    })
  })
}

fn authors_are_real(before: State, after: State, tx: Tx) -> Bool {
  after.threads.all_new_values(before.threads, it => it.starter_id, id => id == tx.user_id)
    and after.posts.all_new_values(before.posts, it => it.owner, id => id == tx.user_id)
}

// Each new post gets a row of its own, which nothing can take away until it's a day old.
fn posts_are_counted(before: State, after: State, tx: Tx) -> Bool {
  new_posts_count = after.posts.all_changes(before.posts, (key, old_post, _) => {
    counted = (copy tx.user_id, tx.now, copy key.1)
    old_post is not none
      or (not before.recent_posts.has(counted) and after.recent_posts.get(counted) == key.0)
  })

  new_posts_count and after.recent_posts.all_changes(before.recent_posts, (key, old_row, _) => {
    old_row is none or tx.now - key.1 >= 24h
  })
}

fn members_keep_to_the_limit(before: State, after: State, tx: Tx) -> Bool {
  tx.role >= Role.editor.rank() or after.posts.all_changes(before.posts, (_, old_post, _) => {
    old_post is not none or after.recent_posts.count_under(tx.user_id) <= 100
  })
}

fn words_stay_their_authors(before: State, after: State, tx: Tx) -> Bool {
  is_editor = tx.role >= Role.editor.rank()
  posts_are_safe = after.posts.all_changes(before.posts, (_, old_post, new_post) => {
    was = old_post else return true
    was.owner == tx.user_id or (new_post is none and is_editor)
  })

  threads_are_safe = after.threads.all_changes(before.threads, (_, old_thread, new_thread) => {
    was = old_thread else return true
    now = new_thread else return is_editor
    is_taken_down = is_editor and now.title == removed.title
    now.starter_id == was.starter_id
      and (now.title == was.title or was.starter_id == tx.user_id or is_taken_down)
  })

  posts_are_safe and threads_are_safe
}

// This isn't in their types, since a row that an earlier release saved still has to be read.
fn labels_can_be_seen(before: State, after: State) -> Bool {
  after.names.all_new_values(before.names, it => it, name => can_be_seen(name))
    and after.threads.all_new_values(before.threads, it => it.title, title => can_be_seen(title))
}

fn can_be_seen(text: Str) -> Bool {
  not unicode.trim_where(text, unseen.leaves_no_mark).is_empty()
}

fn names_hide_nothing(before: State, after: State) -> Bool {
  after.names.all_new_values(
    before.names,
    it => it,
    name => not name.chars.any(unseen.is_barred_from_names),
  )
}

fn starters_record_outcomes(before: State, after: State, tx: Tx) -> Bool {
  after.outcomes.all_changes(before.outcomes, (id, old_history, history) => {
    history is none
      or history?.size == old_history?.size
      or after.threads.get(id)?.starter_id == tx.user_id
  })
}

// Each undo adds one slip, which stays for as long as its thread does.
pub fn starters_undo_fresh_outcomes(before: State, after: State, tx: Tx) -> Bool {
  after.slips.all_changes(before.slips, (id, old_slips, new_slips) => {
    now = new_slips else return not after.threads.has(id)
    (was, history) = (old_slips else [], before.outcomes.get(id) else [])
    latest = history.last() else return false
    slip = Slip { place: history.size - 1, recorded: latest.change.recorded }
    before.threads.get(id)?.starter_id == tx.user_id
      and tx.now - slip.recorded < 1h
      and after.outcomes.get(id)?.size == slip.place
      and now.size == was.size + 1
      and now[..was.size] == was
      and now[was.size] == slip
  })
}

// Each verdict and date stays, unless the rule above lets it be undone. A history only goes
// when its thread is deleted.
pub fn outcomes_are_only_added(before: State, after: State) -> Bool {
  after.outcomes.all_changes(before.outcomes, (id, old_history, new_history) => {
    was = old_history else return true
    now = new_history else return not after.threads.has(id)
    is_undone = (after.slips.get(id)?.size else 0) > (before.slips.get(id)?.size else 0)
    kept = if is_undone { min(was.size, now.size) } else { was.size }
    kept <= now.size and now[..kept].map(it => it.change) == was[..kept].map(it => it.change)
  })
}

fn notes_are_only_taken_down(before: State, after: State, tx: Tx) -> Bool {
  is_editor = tx.role >= Role.editor.rank()
  after.outcomes.all_changes(before.outcomes, (_, old_history, new_history) => {
    was = old_history else return true
    now = new_history else return true
    every i in 0..min(was.size, now.size) {
      now[i].note == was[i].note or (is_editor and now[i].note == removed.note)
    }
  })
}

// A deletion goes by the revision that its editor saw, so no change may leave that as it was.
fn changes_raise_revisions(before: State, after: State) -> Bool {
  threads_move_on = after.threads.all_changes(before.threads, (_, old_thread, new_thread) => {
    was = old_thread else return true
    now = new_thread else return true
    now.revision > was.revision or (now.revision == was.revision and now.title == was.title)
  })

  threads_move_on
    and after.posts.all_changes(before.posts, (key, _, _) => is_revised(before, after, key.0))
    and after.outcomes.all_changes(before.outcomes, (id, _, _) => is_revised(before, after, id))
}

// A thread that's being started or deleted needs no new revision.
fn is_revised(before: State, after: State, thread_id: Str) -> Bool {
  was = before.threads.get(thread_id) else return true
  now = after.threads.get(thread_id) else return true
  now.revision > was.revision
}
