// Stopping mail, by the private link that each mail has. It needs no sign-in.
import calls
import error
import server/backend { Tx }
import server/http
import server/rules
import server/verbs { Verbs }
import ./access
import ./mailing
import ./reader { Reader, Topic }
import ./reader_rules
import ./state { database, State }
import ./subscribing { ShownTopic }

// What a link's address gets, or none if the link doesn't work.
export query topics(db: State, code: Text) -> List<ShownTopic>? by anyone {
  (_, saved) = try access.reader_with_link(db, code)
  saved.since.keys().map(topic => subscribing.shown_topic(db, topic))
}

export mutation one(edit db: State, edit tx: Tx, code: Text, topic: Topic) by anyone {
  (address, saved) = access.reader_with_link(db, code) else fail calls.not_found(dead_link)
  var rest = copy saved
  rest.since.retain((other, _) => other != topic)
  cut_down(edit db, edit tx, address, saved, rest)
}

export mutation everything(edit db: State, edit tx: Tx, code: Text) by anyone {
  if not stop_everything(edit db, edit tx, code) { fail calls.not_found(dead_link) }
}

const dead_link = "This link no longer works."

// Returns false if the link doesn't work.
fn stop_everything(edit db: State, edit tx: Tx, code: Str) -> Bool {
  (address, saved) = access.reader_with_link(db, code) else return false
  cut_down(edit db, edit tx, address, saved, Reader { stop_code: saved.stop_code })
  true
}

// Leaves an address with only what's in `rest`.
fn cut_down(edit db: State, edit tx: Tx, address: Str, was: Reader, rest: Reader) {
  // These are all that the proofs of `State.rules` know of it.
  claim db.readers.differs_only_at(old db.readers, Text(address))
  claim if db.readers.row(address) is some(left) { identical(left, rest) }
  claim mailing.passes_no_reader(old db, db)
  claim reader_rules.mail_is_queued_once(old db, db)
  claim reader_rules.links_work_once_for_a_day(old db, db, tx)
  claim every number in (old db.tallies).all().keys() {
    if db.outbox.row((number, address)) is not none and db.issues.row(number) is some(issue) {
      reader_rules.wants(db.readers.row(address), number, issue)
    }
  }

  tx.allow_when_full()
  db.readers.put(address, rest)
  mailing.drop_stopped(edit db, address, was, rest)
  prove every key: (Int, Text) {
    if db.outbox.row(key) is not none { (old db.outbox).row(key) is not none }
  }

  if not rest.since.is_empty() { return }
  for key in db.requests.all_with_key(it => it.address, address).keys() {
    _ = db.requests.update(key, request => { request.is_open = false })
  }

  subscribing.forget_if_idle(edit db, address)
}

// A mail program posts to this address for its one-click Unsubscribe (RFC 8058). One that doesn't
// know how opens it in a browser, as does a link scanner, so a GET only leads to the page.
pub fn add_one_click(edit router: backend.Router) {
  router.write("POST /unsubscribe/:code", unsubscribe)
  router.read("GET /unsubscribe/:code", go_to_page)
}

// There's no limit on callers, since a mail provider sends everyone's from a few machines.
fn unsubscribe(_: http.Anyone<http.NoLimit>, code: Str) -> http.Response {
  database.change(rules.no_caller(), (db, tx) => {
    if not stop_everything(edit db, edit tx, code) { fail error.not_found() }
  })

  http.text(200, "This address will get no more mail.")
}

fn go_to_page(_: http.Anyone, code: Str) -> http.Response { http.redirect("/stop#{code}") }
