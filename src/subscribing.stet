// Asking for mail, and confirming it by a mailed link.
import calls
import email { Email }
import server/backend { After, Now, Tx, User }
import server/jobs
import ./access
import ./back_issues
import ./digest
import ./lineup
import ./mail_kinds
import ./mail_settings
import ./mailing
import ./reader { Reader, Request, Topic }
import ./state { State }

const max_waiting = 1_000
const max_per_address = 3
const period = 24h  // in which an address gets that many links

// Each job has a request's key. No job holds an address, since it can outlive its row.
pub data Confirmations {}

pub Confirmations is jobs.Queue { name = "confirmations" }

export mutation ask(_: User?, topic: Topic, address: Email) -> After<Asking, ()> by anyone {
  mail_settings.check_can_send()
  After(Asking {
    topic,
    address: "{address}",
    code: reader.new_code(),
    stop_code: reader.new_code(),
  })
}

data Asking { topic: Topic, address: Text, code: Text, stop_code: Text }

Asking is backend.Change {
  fn save(self, _: User?, edit db: State, edit tx: Tx) { add_request(edit db, edit tx, self) }
}

// Both refusals come before any look at the address, so that they tell nothing about it.
fn add_request(edit db: State, edit tx: Tx, asking: Asking) {
  claim succeeds == (is_on_offer(old db, asking.topic) and waiting_count(old db, tx.now) < 1_000)

  Asking { topic, address, code, stop_code } = asking
  if topic is :story(id) and digest.mentions(db, id).is_empty() {
    fail calls.not_found("The digest hasn't covered that story.")
  }

  if waiting_count(db, tx.now) >= max_waiting {
    fail calls.invalid("Too many requests are waiting to be confirmed. Please try again later.")
  }

  earlier = db.requests.all_with_key(it => it.address, address).values()
  if earlier.count(it => tx.now < it.counts_until) >= max_per_address { return }

  if not db.readers.has(address) { db.readers.insert(address, Reader { stop_code }) }
  (key, expires) = (reader.key_of(code), tx.now + mail_kinds.link_to_confirm_lasts)
  db.requests.insert(key, Request { address, topic, code, expires, counts_until: expires })
  Confirmations {}.add(edit tx, address, key)
}

spec fn is_on_offer(db: State, topic: Topic) -> Bool {
  if topic is :story(id) {
    any number: Int { back_issues.has_story(db, number, id) }
  }
}

fn waiting_count(db: State, now: Moment) -> Int {
  db.requests.all_by(it => it.open_until).after(now).count()
}

// A link that's sent late counts from then. Otherwise an address could get six in a day, after the
// relay has been down.
pub fn count_as_mailed(edit db: State, tx: Tx, key: Str) {
  _ = db.requests.update(key, request => { request.counts_until = tx.now + period })
}

// A topic as a reader sees it. `headline` is a story's latest.
pub data ShownTopic { key topic: Topic, headline: Text? }

pub fn shown_topic(db: State, topic: Topic) -> ShownTopic {
  match topic {
    :every_issue => ShownTopic { topic, headline: none }
    :story(id) => ShownTopic { topic, headline: digest.mentions(db, id).last()?.story.headline }
  }
}

// What a link would confirm, or none if it doesn't work.
export query offer(db: State, now: Now, code: Text) -> ShownTopic? by anyone {
  shown_topic(db, (try access.waiting_request(db, code, now)).topic)
}

export mutation confirm(edit db: State, edit tx: Tx, code: Text) by anyone {
  request = access.waiting_request(db, code, tx.now)
    else fail calls.not_found("This link has expired, or has already been used.")

  var saved = db.readers.get(request.address) else panic("a request's address has a row")
  if not saved.since.has(request.topic) { saved.since[request.topic] = lineup.next_number(db) }
  db.readers.put(request.address, saved)
  db.requests.put(reader.key_of(code), Request { ..request, is_open: false })
}

// This runs once a request no longer counts.
pub fn forget_request(edit db: State, edit _tx: Tx, key: Str) {
  request = db.requests.get(key) else panic("a row that's due is there")
  db.requests.remove(key)
  forget_if_idle(edit db, request.address)
}

pub fn forget_if_idle(edit db: State, address: Str) {
  saved = db.readers.get(address) else return
  if saved.since.is_empty() and db.requests.count_by(it => it.address, address) == 0 {
    db.readers.remove(address)
    mailing.advance_backlogs_past(edit db, address)
  }
}
