import ./digest_rules { follow_up, force_issue, sample }
import ./reader { Request, Tally }
import ./state { broken_rule }

fn reader_of(name: Str, topics: [Topic]) -> Reader {
  Reader { stop_code: name, since: Map.of(topics, topic => (topic, 2)) }
}

// The next issue will follow up the bridge. Kim takes every issue, Lee follows the bridge, and Max
// follows the pool, and has asked for every issue. Max's other link has just expired.
fn with_readers() -> State {
  var db = sample()
  db.readers.put("kim", reader_of("kim", [:every_issue]))
  db.readers.put("lee", reader_of("lee", [:story("bridge")]))
  db.readers.put("max", reader_of("max", [:story("pool")]))
  db.requests.put("live", request(:every_issue, 1h))
  db.requests.put("expired", request(:story("bridge"), 0s))
  db
}

fn request(topic: Topic, time_left: Duration) -> Request {
  expires = Moment.epoch() + time_left
  Request { address: "max", topic, code: "", expires, counts_until: expires }
}

fn publish_to(edit db: State, addresses: [Str]) {
  force_issue(edit db, [follow_up()])
  for address in addresses { db.outbox.put((2, address), ()) }
  db.tallies.put(2, Tally { owed: addresses.size })
}

fn with_waiting_mail() -> State {
  var db = with_readers()
  publish_to(edit db, ["kim", "lee"])
  db
}

fn broken_by(before: State, make_edit: fn(edit State)) -> Text {
  broken_rule(before, "ed", :admin, make_edit)
}

test "an issue is owed to just those who want some of it, and only as it's published" {
  wrong_readers = "an issue is owed to just those who want some of it"
  expect broken_by(with_readers(), db => publish_to(edit db, ["kim", "lee"])) == ""
  expect broken_by(with_readers(), db => publish_to(edit db, [each("kim", "lee")])) == wrong_readers
  expect broken_by(with_readers(), db => publish_to(edit db, ["kim", "lee", "max"]))
    == wrong_readers

  out_of_turn = "mail is only owed as its issue is published"
  expect broken_by(with_readers(), db => publish_to(edit db, ["kim", "lee", "zoe"])) == out_of_turn
  for number in [1, 3] {
    expect broken_by(with_waiting_mail(), db => db.outbox.put((number, "kim"), ())) == out_of_turn
  }
}

test "mail that's stopped leaves the outbox, and is counted" {
  not_dropped = "no mail waits for someone who has stopped all of it"
  expect broken_by(with_waiting_mail(), db => db.readers.remove("lee")) == not_dropped
  expect broken_by(with_waiting_mail(), db => db.readers.put("kim", reader_of("kim", [])))
    == not_dropped

  (tally, broken) = each(
    (Tally { owed: 2, dropped: 1 }, ""),
    (Tally { owed: 2 }, "an issue's numbers add up"),
    (Tally { owed: 1 }, "an issue's numbers add up"),
    (Tally { owed: 2, sent: 1, dropped: 1 }, "an issue's numbers add up"),
  )

  expect broken == broken_by(with_waiting_mail(), db => {
    db.readers.remove("lee")
    db.outbox.remove((2, "lee"))
    db.tallies.put(2, tally)
  })
}

fn broken_by_giving(address: Str, topic: Topic, first: Int, used: Str) -> Text {
  broken_by(with_readers(), db => {
    _ = db.readers.update(address, saved => { saved.since[topic] = first })
    _ = db.requests.update(used, it => { it.is_open = false })
  })
}

test "an address gets only what its own live link confirms, from the next issue on" {
  unconfirmed = "an address gets only what it has confirmed"
  expect broken_by_giving("max", :every_issue, 2, used: "live") == ""
  expect broken_by_giving("max", :every_issue, 2, used: "none") == unconfirmed
  expect broken_by_giving("max", :every_issue, 1, used: "live") == unconfirmed
  expect broken_by_giving("lee", :every_issue, 2, used: "live") == unconfirmed
  expect broken_by_giving("max", :story("bridge"), 2, used: each("live", "expired")) == unconfirmed
}

test "a link isn't reopened, redirected or given longer" {
  var before = with_readers()
  _ = before.requests.update("live", it => { it.is_open = false })
  used = Request { ..request(:every_issue, 1h), is_open: false }
  (key, changed) = each(
    ("live", Request { ..used, is_open: true }),
    ("live", Request { ..used, address: "kim" }),
    ("live", Request { ..used, topic: :story("pool") }),
    ("live", Request { ..used, expires: used.expires + 1ms }),
    ("new", request(:every_issue, 24h + 1ms)),
  )

  expect broken_by(before, db => db.requests.put(key, changed))
    == "a link to confirm works once, for 24 hours"
  expect broken_by(before, db => db.requests.put("new", request(:every_issue, 24h))) == ""
}
