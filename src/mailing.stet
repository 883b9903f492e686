// Who is owed each issue by mail, and what has become of that mail.
import json { Json }
import system
import server/backend { Tx }
import server/jobs { Queue }
import ./issue { Issue }
import ./reader { Backlog, Fate, Reader, Tally }
import ./reader_rules { wants }
import ./state { State }

// `reader` is the hash of their stop code, so that no job holds an address.
pub data Owed { number: Int, reader: Text }

pub Owed is Json { is_saved = true }

pub data IssueMails {}

pub IssueMails is jobs.Queue {
  name = "issue_mails"
  Value = Owed
  max_backlog_from_jobs = system.no_limit  // A mailing is as long as its list of readers.
}

// Call this in the change that publishes the issue, so that no crash can come between the two. It
// only counts the readers, since there may be no room to save or even list anything for each.
pub fn owe(edit db: State, tx: Tx, number: Int, issue: Issue) {
  owed = count_readers(db, number, follow_ups_in(issue))
  if owed > 0 { db.tallies.put(number, Tally { owed }) }
  db.backlogs.insert(number, Backlog { due: tx.now })
}

fn count_readers(db: State, number: Int, followed_up: [Text]) -> Int {
  var found = 0
  for row in db.readers.all() {
    if wants_some(row.value(), number, followed_up) { found += 1 }
  }

  found
}

// Moves the next few addresses out of an issue's backlog. If there's no room, it's run again later.
pub fn queue_batch(edit db: State, edit tx: Tx, number: Int, batch_size: Size = 200) {
  backlog = db.backlogs.get(number) else panic("a row that's due is there")
  issue = db.issues.get(number) else panic("only a published issue is owed")
  next = copy db.readers.all().from(backlog.from).limit(batch_size + 1).keys().get(batch_size)
  queue(edit db, edit tx, number, recipients(db, number, issue, backlog.from, next))
  move_on(edit db, number, backlog, next)
}

fn recipients(db: State, number: Int, issue: Issue, from: Text, before: Text?) -> List<Text> {
  claim every address: Text {
    is_in_range = from <= address and (if before is some(end) { address < end })
    result.has(address) == (is_in_range and wants(db.readers.row(address), number, issue))
  }

  followed_up = follow_ups_in(issue)
  db.readers.all().from(from).before(before).keys().filter(address => {
    db.readers.get(address) is some(saved) and wants_some(saved, number, followed_up)
  })
}

fn queue(edit db: State, edit tx: Tx, number: Int, addresses: [Text]) {
  for done, address in addresses {
    invariant every n: Int {
      every other: Text {
        (db.outbox.row((n, other)) is not none)
          == ((old db.outbox).row((n, other)) is not none
            or (n == number and addresses[..done].has(other)))
      }
    }

    saved = db.readers.get(address) else panic("it's one of the keys")
    db.outbox.put((number, address), ())
    IssueMails {}.add(edit tx, "{number}", Owed { number, reader: reader.key_of(saved.stop_code) })
  }
}

// A step has to change its row's time, and a millisecond leaves it due.
fn move_on(edit db: State, number: Int, backlog: Backlog, next: Text?) {
  if next is some(from) {
    db.backlogs.put(number, Backlog { from, due: backlog.due + 1ms })
  } else {
    db.backlogs.remove(number)
  }
}

// Call this once an address's row has gone, so that no backlog keeps a copy of it.
pub fn forget(edit db: State, address: Str) {
  claim passes_no_reader(old db, db)

  next = copy db.readers.all().from(address).limit(1).keys().first()
  for number in db.backlogs.all().keys() {
    invariant passes_no_reader(old db, db)

    if db.backlogs.get(number) is some(backlog) and backlog.from == address {
      move_on(edit db, number, backlog, next)
    }
  }
}

// Whether backlogs have only moved forward, and only past addresses that have no row.
pub spec fn passes_no_reader(before: State, after: State) -> Bool {
  every number: Int {
    (was, now) = (before.backlogs.row(number)?.from, after.backlogs.row(number)?.from)
    (if now is some(to) { was is some(from) and from <= to }) and every address: Text {
      if was is some(from) and from <= address and after.readers.row(address) is not none {
        now is some(to) and to <= address
      }
    }
  }
}

// Counts each mail in a backlog that has nothing left for this address.
pub fn drop_unqueued(edit db: State, address: Str, was: Reader, rest: Reader) {
  claim identical(db, State { ..old db, tallies: db.tallies })

  for (number, backlog) in db.backlogs.all().to_list() {
    if address < backlog.from { continue }
    followed_up = follow_ups_in(db.issues.get(number) else panic("only a published issue is owed"))
    if wants_some(was, number, followed_up) and not wants_some(rest, number, followed_up) {
      count(edit db, number, :dropped)
    }
  }
}

// Drops each queued mail that has nothing left for this address.
pub fn drop_unwanted(edit db: State, address: Str, rest: Reader) {
  numbers = db.tallies.all().keys()
  for done, number in numbers {
    invariant every key: (Int, Text) {
      if db.outbox.row(key) is not none { (old db.outbox).row(key) is not none }
    }

    invariant every earlier in numbers[..done] {
      if db.outbox.row((earlier, address)) is not none and db.issues.row(earlier) is some(issue) {
        wants(some(rest), earlier, issue)
      }
    }

    if not db.outbox.has((number, address)) { continue }
    issue = db.issues.get(number) else panic("only a published issue is owed")
    if not wants_some(rest, number, follow_ups_in(issue)) {
      settle(edit db, number, address, :dropped)
    }
  }
}

fn follow_ups_in(issue: Issue) -> List<Text> {
  claim every id: Text {
    result.has(id) == issue.stories.any(it => it.thread_id == id and it.is_follow_up())
  }

  issue.stories.filter(it => it.is_follow_up()).map(it => it.thread_id)
}

pub fn wants_some(saved: Reader, number: Int, followed_up: [Text]) -> Bool {
  saved.since.any((topic, first) => {
    first <= number and match topic {
      :every_issue => true
      :story(id) => followed_up.has(id)
    }
  })
}

// Takes a mail out of the outbox, and counts it. Each is counted once, by whatever ends it first.
pub fn settle(edit db: State, number: Int, address: Str, fate: Fate) {
  if not db.outbox.has((number, address)) { return }
  count(edit db, number, fate)
  db.outbox.remove((number, address))
}

fn count(edit db: State, number: Int, fate: Fate) {
  var tally = db.tallies.get(number) else panic("an issue with waiting mail has a tally")
  match fate {
    :sent => tally.sent += 1
    :failed => tally.failed += 1
    :dropped => tally.dropped += 1
  }

  db.tallies.put(number, tally)
}
