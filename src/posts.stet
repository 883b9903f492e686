// The posts in a thread.
import calls { Edit, Seen }
import server/backend { Tx, User }
import server/private_rows { Private }
import ./access
import ./account
import ./allowance
import ./lineup
import ./state { Post, PostText, State }

pub data ShownPost {
  key id: Text,
  text: PostText,
  author: Text,
  author_id: Text,
  written: Moment,
  is_edited: Bool,
  is_by_starter: Bool,
  may_edit: Bool,
  may_remove: Bool,
}

// Pages are numbered from 1.
pub data PostPage { posts: List<ShownPost>, number: Size, page_count: Size }

const page_size = 40

// Gives the oldest posts first. If there's no such page, it gives the nearest one.
export query page(user: User, db: State, thread_id: Text, wanted: Int = 1) -> PostPage {
  thread = access.thread(db, user, thread_id)
  page_count = count_pages(db, thread_id)
  number = wanted.clamp(1, page_count)
  keys = db.posts.all().under(thread_id).limit(number * page_size).keys()
  posts = db.posts.get_all(keys[(number - 1) * page_size..]).map(((key, stored)) => {
    post = access.read_post(user, stored)
    ShownPost {
      id: key.1,
      text: post.text,
      author: account.name_of(db, stored.owner),
      author_id: stored.owner,
      written: post.written,
      is_edited: post.is_edited,
      is_by_starter: stored.owner == thread.starter_id,
      may_edit: access.post_refusal(user, stored, :update) is none,
      may_remove: access.post_refusal(user, stored, :remove) is none,
    }
  })

  PostPage { posts, number, page_count }
}

fn count_pages(db: State, thread_id: Str) -> Size {
  max(1, db.posts.count_under(thread_id).ceil_div(page_size))
}

// Returns the number of the page that the reply is on.
export mutation reply(
  user: User,
  edit db: State,
  edit tx: Tx,
  thread_id: Text,
  text: PostText,
) -> Int {
  var thread = access.thread(db, user, thread_id)
  thread.last_active = tx.now
  db.threads.put(thread_id, thread)
  add(edit db, edit tx, thread_id, text)
  db.add_revision(thread_id)
  count_pages(db, thread_id)
}

pub fn add(edit db: State, edit tx: Tx, thread_id: Str, text: PostText) {
  id = tx.new_id()
  allowance.spend(edit db, tx, thread_id, id)
  post = Post { text, written: tx.now, next_issue: lineup.next_number(db) }
  db.posts.insert((thread_id, id), Private(tx.user_id, post))
}

export mutation update(
  user: User,
  edit db: State,
  thread_id: Text,
  id: Text,
  change: Edit<PostText>,
) -> PostText {
  saved = access.post(db, user, (thread_id, id), :update)
  text = change.over(saved.text)
  if text != saved.text {
    db.posts.put((thread_id, id), Private(user.id, Post { ..saved, text, is_edited: true }))
    db.add_revision(thread_id)
  }

  text
}

export mutation remove(
  user: User,
  edit db: State,
  thread_id: Text,
  id: Text,
  seen: Seen<PostText>,
) {
  seen.check_unchanged(access.post(db, user, (thread_id, id), :remove).text)
  db.posts.remove((thread_id, id))
  db.add_revision(thread_id)
}
