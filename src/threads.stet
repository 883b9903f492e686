// One thread, apart from its posts.
import calls { Edit, Seen }
import server/backend { Tx, User }
import ./access
import ./account
import ./digest { Mention }
import ./lineup
import ./outcomes { ShownOutcome }
import ./posts
import ./state { PostText, State, Thread, Title }

pub data ShownThread {
  id: Text,
  title: Title,
  starter: Text,
  started: Moment,
  revision: Int,
  post_count: Int,
  outcomes: List<ShownOutcome>,  // oldest first
  outcome_steps: Int,
  mentions: List<Mention>,  // oldest first
  is_owed: Bool,
  is_mine: Bool,
  may_delete: Bool,
  may_take_down: Bool,
}

export query one(user: User, db: State, id: Text) -> ShownThread {
  thread = access.thread(db, user, id)
  ShownThread {
    id,
    title: thread.title,
    starter: account.name_of(db, thread.starter_id),
    started: thread.started,
    revision: thread.revision,
    post_count: db.posts.count_under(id),
    outcomes: outcomes.shown(db.history(id)),
    outcome_steps: db.outcome_steps(id),
    mentions: digest.mentions(db, id),
    is_owed: lineup.is_owed(db, id),
    is_mine: access.is_starter(user, thread),
    may_delete: access.deletion_refusal(db, user, id) is none,
    may_take_down: access.is_editor(user),
  }
}

// Returns the new thread's id. `text` is its first post.
export mutation start(edit db: State, edit tx: Tx, title: Title, text: PostText) -> Text {
  id = tx.new_id()
  thread = Thread { title, starter_id: tx.user_id, started: tx.now, last_active: tx.now }
  db.threads.insert(id, thread)
  posts.add(edit db, edit tx, id, text)
  id
}

export mutation rename(user: User, edit db: State, id: Text, change: Edit<Title>) -> Title {
  thread = access.own_thread(db, user, id)
  title = change.over(thread.title)
  db.threads.put(id, Thread { ..thread, title })
  db.add_revision(id)
  title
}

// This is for spam and mistakes. It's refused if the thread has changed since the editor saw it.
export mutation delete(user: User, edit db: State, id: Text, seen_revision: Seen<Int>) {
  claim if succeeds { (old db.threads).row(id)?.revision == seen_revision.value }

  seen_revision.check_unchanged(access.thread_to_delete(db, user, id).revision)
  db.threads.remove(id)
  db.outcomes.remove(id)
  db.slips.remove(id)
  for key in db.posts.all().under(id).keys() { db.posts.remove(key) }
}
