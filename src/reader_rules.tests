import ./digest_rules { follow_up, force_issue, sample }
import ./reader { Backlog, Request, Tally }
import ./state { broken_rule }

fn reader_of(name: Str, topics: [Topic]) -> Reader {
  Reader { stop_code: name, since: Map.of(topics, topic => (topic, 2)) }
}

// The next issue will follow up the bridge. Kim takes every issue, Lee follows the bridge, and Max
// follows the pool, and has asked for every issue. Max's other link has just expired.
fn with_readers() -> State {
  var db = sample()
  db.backlogs.remove(1)
  db.readers.put("kim", reader_of("kim", [:every_issue]))
  db.readers.put("lee", reader_of("lee", [:story("bridge")]))
  db.readers.put("max", reader_of("max", [:story("pool")]))
  db.requests.put("live", request(:every_issue, 1h))
  db.requests.put("expired", request(:story("bridge"), 0s))
  db
}

fn request(topic: Topic, time_left: Duration) -> Request {
  expires = Moment.epoch() + time_left
  Request { address: "max", topic, code: "", expires, counts_until: expires }
}

fn with_backlog() -> State {
  var db = with_readers()
  force_issue(edit db, [follow_up()])
  db.tallies.put(2, Tally { total: 2 })
  db
}

// The backlog then starts at `next`, or has gone.
fn queue_for(edit db: State, addresses: [Str], next: Str? = none) {
  for address in addresses { db.outbox.put((2, address), ()) }
  db.backlogs.remove(2)
  if next is some(from) { db.backlogs.put(2, Backlog { from, due: Moment.epoch() }) }
}

fn with_waiting_mail() -> State {
  var db = with_backlog()
  queue_for(edit db, ["kim", "lee"])
  db
}

fn broken_by(before: State, make_edit: fn(edit State)) -> Text {
  broken_rule(before, "ed", :admin, make_edit)
}

const wrong_readers = "an issue is owed to just those who want some of it"

test "an issue starts with every address in its backlog, and gets one at no other time" {
  expect broken_by(with_readers(), db => force_issue(edit db, [follow_up()])) == ""
  expect wrong_readers == broken_by(with_readers(), db => {
    force_issue(edit db, [follow_up()])
    queue_for(edit db, [], next: each(some("lee"), none))
  })

  for number in [1, 2, 3] {
    backlog = Backlog { due: Moment.epoch() }
    expect broken_by(with_waiting_mail(), db => db.backlogs.put(number, backlog))
      == "mail is only owed as its issue is published"
  }
}

test "just those who want some of an issue go from its backlog to the outbox" {
  expect broken_by(with_backlog(), db => queue_for(edit db, ["kim", "lee"])) == ""
  expect broken_by(with_backlog(), db => queue_for(edit db, ["kim"], next: "lee")) == ""
  expect broken_by(with_backlog(), db => queue_for(edit db, [], next: "lee")) == wrong_readers
  expect broken_by(with_backlog(), db => queue_for(edit db, [each("kim", "lee")])) == wrong_readers
  expect broken_by(with_backlog(), db => queue_for(edit db, ["kim", "lee", "max"])) == wrong_readers
}

test "no mail is queued twice, or for an address that has no row" {
  out_of_turn = "each mail is queued once, as it leaves the backlog"
  expect broken_by(with_backlog(), db => queue_for(edit db, ["kim", "lee", "zoe"])) == out_of_turn
  expect broken_by(with_backlog(), db => queue_for(edit db, ["kim"], next: "")) == out_of_turn
  for number in [1, 3] {
    expect broken_by(with_waiting_mail(), db => db.outbox.put((number, "kim"), ())) == out_of_turn
  }

  var halfway = with_backlog()
  queue_for(edit halfway, [], next: "lee")
  expect broken_by(halfway, db => db.outbox.put((2, "kim"), ())) == out_of_turn
  expect broken_by(halfway, db => queue_for(edit db, [], next: "kim"))
    == "mail is only owed as its issue is published"
}

test "a backlog doesn't end while some mail is unaccounted for" {
  var before = with_backlog()
  before.tallies.put(2, Tally { total: 3 })
  expect broken_by(before, db => queue_for(edit db, ["kim", "lee"])) == "an issue's numbers add up"
}

test "mail that's stopped leaves the outbox, and is counted" {
  not_dropped = "no mail waits for someone who has stopped all of it"
  expect broken_by(with_waiting_mail(), db => db.readers.remove("lee")) == not_dropped
  expect broken_by(with_waiting_mail(), db => db.readers.put("kim", reader_of("kim", [])))
    == not_dropped

  (tally, broken) = each(
    (Tally { total: 2, dropped: 1 }, ""),
    (Tally { total: 2 }, "an issue's numbers add up"),
    (Tally { total: 1 }, "an issue's numbers add up"),
    (Tally { total: 2, sent: 1, dropped: 1 }, "an issue's numbers add up"),
  )

  expect broken == broken_by(with_waiting_mail(), db => {
    db.readers.remove("lee")
    db.outbox.remove((2, "lee"))
    db.tallies.put(2, tally)
  })
}

fn broken_by_giving(address: Str, topic: Topic, first: Int, used: Str) -> Text {
  broken_by(with_readers(), db => {
    _ = db.readers.update(address, saved => { saved.since[topic] = first })
    _ = db.requests.update(used, it => { it.is_open = false })
  })
}

test "an address gets only what its own live link confirms, from the next issue on" {
  unconfirmed = "an address gets only what it has confirmed"
  expect broken_by_giving("max", :every_issue, 2, used: "live") == ""
  expect broken_by_giving("max", :every_issue, 2, used: "none") == unconfirmed
  expect broken_by_giving("max", :every_issue, 1, used: "live") == unconfirmed
  expect broken_by_giving("lee", :every_issue, 2, used: "live") == unconfirmed
  expect broken_by_giving("max", :story("bridge"), 2, used: each("live", "expired")) == unconfirmed
}

test "a link isn't reopened, redirected or given longer" {
  var before = with_readers()
  _ = before.requests.update("live", it => { it.is_open = false })
  used = Request { ..request(:every_issue, 1h), is_open: false }
  (key, changed) = each(
    ("live", Request { ..used, is_open: true }),
    ("live", Request { ..used, address: "kim" }),
    ("live", Request { ..used, topic: :story("pool") }),
    ("live", Request { ..used, expires: used.expires + 1ms }),
    ("new", request(:every_issue, 24h + 1ms)),
  )

  expect broken_by(before, db => db.requests.put(key, changed))
    == "a link to confirm works once, for 24 hours"
  expect broken_by(before, db => db.requests.put("new", request(:every_issue, 24h))) == ""
}
