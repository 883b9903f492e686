// The list of threads.
import text_search
import unicode
import server/backend { User }
import ../share/verdicts { Verdict }
import ./access
import ./account
import ./state { State, Thread }

pub type Filter = everything | open | settled | mine
pub type Search = Text where it.char_count() <= 120, "Search for up to 120 characters."

pub data ListedThread {
  key id: Text,
  title: Text,
  starter: Text,
  post_count: Int,
  last_active: Moment,
  verdict: Verdict,
  was_featured: Bool,
}

// `next` is the cursor of the following page, if there is one.
pub data ThreadList { threads: List<ListedThread>, next: Text? }

const page_size = 30

// Gives the threads that were active most recently first.
export query list(
  user: User,
  db: State,
  filter: Filter = :everything,
  search: Search = "",
  cursor: Text = "",
) -> ThreadList {
  words = words_of(search)
  latest_first = db.threads.all_by(it => it.last_active).reversed()
  page = latest_first.page(cursor, page_size, (id, thread) => {
    is_wanted = match filter {
      :everything => true
      :open => db.verdict(id) == :open
      :settled => db.verdict(id) != :open
      :mine => access.is_starter(user, thread)
    }

    if is_wanted and has_words(thread.title, words) { some(listed(db, id, thread)) } else { none }
  })

  ThreadList { threads: page.items, next: page.next }
}

// The user's own threads that the digest has featured, and that are still open.
export query awaiting_my_outcome(user: User, db: State) -> List<ListedThread> {
  db.threads.get_all(db.told.all().keys())
    .filter(((id, thread)) => access.is_starter(user, thread) and db.verdict(id) == :open)
    .map(((id, thread)) => listed(db, id, thread))
}

// Gives a search's words as `has_words` takes them, without case or accents.
pub fn words_of(search: Str) -> List<Text> { unicode.words(search).map(text_search.fold) }

pub fn has_words(title: Str, words: [Text]) -> Bool {
  folded = text_search.fold(title)
  words.all(word => folded.contains(word))
}

fn listed(db: State, id: Str, thread: Thread) -> ListedThread {
  ListedThread {
    id,
    title: thread.title,
    starter: account.name_of(db, thread.starter_id),
    post_count: db.posts.count_under(id),
    last_active: thread.last_active,
    verdict: db.verdict(id),
    was_featured: db.told.has(id),
  }
}
