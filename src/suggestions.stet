// Threads that an editor might add to the next issue.
import unicode
import server/backend { Staff, User }
import ../share/verdicts { Verdict }
import ./access
import ./account
import ./forum { Search }
import ./lineup
import ./state { State }

// `people` and `posts` count only what has been written since the last issue.
pub data Suggestion {
  key thread_id: Text,
  title: Text,
  verdict: Verdict,
  people: Int,
  posts: Int,
  was_featured: Bool,
}

const max_suggestions = 8

// Ranks the threads that aren't in the issue yet by how many different people have posted in them
// since the last one. A tie goes to the one with the latest post.
export query ranked(editor: Staff, db: State) -> List<Suggestion> {
  taken = lineup.thread_ids(db, access.next_manuscript(db, editor))
  var busy = activity_since_last_issue(db).filter(it => not taken.has(it.thread_id))
  busy.sort_by(it => (it.author_ids.size, it.last_post_id[..]))
  busy.reverse()
  busy.truncate(max_suggestions)
  busy.map(it => Suggestion {
    thread_id: it.thread_id,
    title: access.thread(db, User.of_staff(editor), it.thread_id).title,
    verdict: db.verdict(it.thread_id),
    people: it.author_ids.size,
    posts: it.posts,
    was_featured: db.told.has(it.thread_id),
  })
}

data Activity {
  thread_id: Text,
  author_ids: Set<Text> = Set(),
  posts: Int = 0,
  last_post_id: Text = "",
}

fn activity_since_last_issue(db: State) -> List<Activity> {
  var by_thread = Map<Text, Activity>()
  for row in db.posts.all_with_key(it => it.next_issue, lineup.next_number(db)) {
    (thread_id, post_id) = row.key()
    edit activity = by_thread.get_or_insert(thread_id, Activity { thread_id })
    activity.author_ids.add(row.value().owner)
    activity.posts += 1
    activity.last_post_id = post_id
  }

  by_thread.values()
}

// Many threads may share a title, so the rest tells them apart. `opening` is how its earliest post
// begins.
pub data Match {
  thread_id: Text,
  title: Text,
  starter: Text,
  started: Moment,
  post_count: Int,
  opening: Text,
}

// `next` is the cursor of the following page, if there is one.
pub data Matches { threads: List<Match>, next: Text? }

const matches_per_page = 8

// Finds threads that aren't in the issue yet, however quiet they've been. Those that were active
// most recently come first.
export query find(editor: Staff, db: State, search: Search, cursor: Text = "") -> Matches {
  taken = lineup.thread_ids(db, access.next_manuscript(db, editor))
  words = forum.words_of(search)
  latest_first = db.threads.all_by(it => it.last_active).reversed()
  page = latest_first.page(cursor, matches_per_page, (thread_id, thread) => {
    if taken.has(thread_id) or not forum.has_words(thread.title, words) { return none }
    some(Match {
      thread_id,
      title: thread.title,
      starter: account.name_of(db, thread.starter_id),
      started: thread.started,
      post_count: db.posts.count_under(thread_id),
      opening: opening_of(db, editor, thread_id),
    })
  })

  Matches { threads: page.items, next: page.next }
}

fn opening_of(db: State, editor: Staff, thread_id: Str) -> Text {
  [stored] = db.posts.all().under(thread_id).limit(1).values() else return ""
  unicode.truncate(access.read_post(User.of_staff(editor), stored).text, 80)
}
