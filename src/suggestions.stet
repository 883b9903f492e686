// Threads that an editor might add to the next issue.
import server/backend { Staff, User }
import ../share/verdicts { Verdict }
import ./access
import ./finder { Matches }
import ./forum { Search }
import ./lineup
import ./state { State }

// `people` and `posts` count only what has been written since the last issue.
pub data Suggestion {
  key thread_id: Text,
  title: Text,
  verdict: Verdict,
  people: Int,
  posts: Int,
  was_featured: Bool,
}

const max_suggestions = 8

// Ranks the threads that aren't in the issue yet by how many different people have posted in them
// since the last one. A tie goes to the one with the latest post.
export query ranked(editor: Staff, db: State) -> List<Suggestion> {
  taken = lineup.thread_ids(db, access.next_manuscript(db, editor))
  var busy = activity_since_last_issue(db).filter(it => not taken.has(it.thread_id))
  busy.sort_by(it => (it.author_ids.size, it.last_post_id[..]))
  busy.reverse()
  busy.truncate(max_suggestions)
  busy.map(it => Suggestion {
    thread_id: it.thread_id,
    title: access.thread(db, User.of_staff(editor), it.thread_id).title,
    verdict: db.verdict(it.thread_id),
    people: it.author_ids.size,
    posts: it.posts,
    was_featured: db.told.has(it.thread_id),
  })
}

data Activity {
  thread_id: Text,
  author_ids: Set<Text> = Set(),
  posts: Int = 0,
  last_post_id: Text = "",
}

fn activity_since_last_issue(db: State) -> List<Activity> {
  var by_thread = Map<Text, Activity>()
  for row in db.posts.all_with_key(it => it.next_issue, lineup.next_number(db)) {
    (thread_id, post_id) = row.key()
    edit activity = by_thread.get_or_insert(thread_id, Activity { thread_id })
    activity.author_ids.add(row.value().owner)
    activity.posts += 1
    activity.last_post_id = post_id
  }

  by_thread.values()
}

// An export's address has its file's name, and desks that are already open call this one.
export query find(editor: Staff, db: State, search: Search, cursor: Text = "") -> Matches {
  finder.search_threads(editor, db, search, cursor)
}
