// How much a member may post, so that no one account can fill the server with posts.
import calls
import logging
import server/backend { Tx }
import server/rules
import ./access
import ./state { database, State }

const max_posts = 100
const period = 24h

// Counts a new post, or refuses it if its author has to wait.
pub fn spend(edit db: State, tx: Tx, thread_id: Str, post_id: Str) {
  for key in expired(db, tx) { db.recent_posts.remove(key) }
  if access.has_post_limit(tx) and db.recent_posts.count_under(tx.user_id) >= max_posts {
    fail refusal(db, tx)
  }

  db.recent_posts.insert((tx.user_id, tx.now, post_id), thread_id)
}

fn expired(db: State, tx: Tx) -> List<(Text, Moment, Text)> {
  var keys = List<(Text, Moment, Text)>()
  for row in db.recent_posts.all().under(tx.user_id) {
    key = row.key()
    if tx.now - key.1 < period { break }
    keys.push(key)
  }

  keys
}

// Someone who was lately an editor may be over the limit, so this counts back from their latest
// post.
fn refusal(db: State, tx: Tx) -> calls.CallError {
  latest = db.recent_posts.all().under(tx.user_id).reversed().limit(max_posts).keys()
  (_, written, _) = latest[max_posts - 1]
  wait = in_words(written + period - tx.now)
  calls.invalid("You've written {max_posts} posts in 24 hours. You can post again in {wait}.")
}

// This rounds up, so that nobody comes back too soon.
fn in_words(wait: Duration) -> Text {
  total = wait.round_up(1m) / 1m
  hours = (total / 60).with_noun("hour", "hours")
  minutes = (total % 60).with_noun("minute", "minutes")
  if total < 60 { minutes } else if total % 60 == 0 { hours } else { "{hours} and {minutes}" }
}

// Counts the posts of the last day that were saved by a release with no limit. A server that's too
// full for this still has to start, so that an editor can make room.
pub fn count_earlier_posts() {
  _ = database.change(rules.no_caller(), (db, tx) => count_saved_posts(edit db, tx.now)) catch e {
    logging.warn("posts from before this release aren't counted toward the daily limit: {e}")
  }
}

fn count_saved_posts(edit db: State, now: Moment) {
  for row in db.posts.all_by(it => it.written).after(now - period) {
    (thread_id, post_id) = row.key()
    key = (row.value().owner, row.walk_key(), post_id)
    if not db.recent_posts.has(key) { db.recent_posts.insert(key, thread_id) }
  }
}
