// The list of threads, and starting a new one.
import server/backend { Tx, User }
import ./account
import ./state { State, Thread, Title }

pub data ListedThread { key id: Text, title: Text, starter: Text }

// `next` is the cursor of the following page, if there is one.
pub data ThreadList { threads: List<ListedThread>, next: Text? }

const page_size = 30

export query list(_: User, db: State, cursor: Text) -> ThreadList {
  page = db.threads.all().reversed().page(cursor, page_size, (id, thread) => ListedThread {
    id,
    title: thread.title,
    starter: account.name_of(db, thread.starter_id),
  })

  ThreadList { threads: page.items, next: page.next }
}

// Returns the new thread's id.
export mutation start(edit db: State, edit tx: Tx, title: Title) -> Text {
  id = tx.new_id()
  db.threads.insert(id, Thread { title, starter_id: tx.user_id, started: tx.now })
  id
}
