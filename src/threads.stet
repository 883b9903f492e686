// One thread, apart from its posts.
import server/backend { Tx, User }
import ./access
import ./account
import ./posts
import ./state { PostText, State, Thread, Title }

pub data ShownThread { id: Text, title: Title, starter: Text, started: Moment }

export query one(user: User, db: State, id: Text) -> ShownThread {
  thread = access.thread(db, user, id)
  ShownThread {
    id,
    title: thread.title,
    starter: account.name_of(db, thread.starter_id),
    started: thread.started,
  }
}

// Returns the new thread's id. `text` is its first post.
export mutation start(edit db: State, edit tx: Tx, title: Title, text: PostText) -> Text {
  id = tx.new_id()
  thread = Thread { title, starter_id: tx.user_id, started: tx.now, last_active: tx.now }
  db.threads.insert(id, thread)
  posts.add(edit db, edit tx, id, text)
  id
}
