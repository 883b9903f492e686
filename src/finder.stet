// The desk's search for any thread to add to the next issue.
import unicode
import server/backend { Staff, User }
import ./access
import ./account
import ./forum { Search }
import ./lineup
import ./state { State }

// Many threads may share a title, so the rest tells them apart. `opening` is how its earliest post
// begins.
pub data Match {
  thread_id: Text,
  title: Text,
  starter: Text,
  started: Moment,
  post_count: Int,
  opening: Text,
}

// `next` is the cursor of the following page, if there is one.
pub data Matches { threads: List<Match>, next: Text? }

const matches_per_page = 8

// Finds threads that aren't in the issue yet, however quiet they've been. Those that were active
// most recently come first.
pub fn search_threads(editor: Staff, db: State, search: Search, cursor: Str) -> Matches {
  taken = lineup.thread_ids(db, access.next_manuscript(db, editor))
  words = forum.words_of(search)
  latest_first = db.threads.all_by(it => it.last_active).reversed()
  page = latest_first.page(cursor, matches_per_page, (thread_id, thread) => {
    if taken.has(thread_id) or not forum.has_words(thread.title, words) { return none }
    some(Match {
      thread_id,
      title: thread.title,
      starter: account.name_of(db, thread.starter_id),
      started: thread.started,
      post_count: db.posts.count_under(thread_id),
      opening: opening_of(db, editor, thread_id),
    })
  })

  Matches { threads: page.items, next: page.next }
}

fn opening_of(db: State, editor: Staff, thread_id: Str) -> Text {
  [stored] = db.posts.all().under(thread_id).limit(1).values() else return ""
  unicode.truncate(access.read_post(User.of_staff(editor), stored).text, 80)
}
