// The life of an issue's mail to each of its readers, in order:
// 1. It's counted in the issue's tally, as that's published.
// 2. It waits in the issue's backlog, which is one row for all of the readers.
// 3. It's queued, with a row in the outbox and a job, which delivery.stet runs.
// 4. It's settled as sent, failed or dropped, and leaves the outbox.
//
// If its reader stops all of it while it's at stage 2 or 3, it's dropped there and then.
import json { Json }
import system
import server/backend { Tx }
import server/jobs { Queue }
import ./issue { Issue }
import ./reader { Backlog, Fate, Reader, Tally }
import ./reader_rules { wants }
import ./state { State }

// ## 1. Counted

// Call this in the change that publishes the issue, so that no crash can come between the two. It
// only counts the readers, since there may be no room to save or even list anything for each.
pub fn begin(edit db: State, tx: Tx, number: Int, issue: Issue) {
  total = count_readers(db, number, follow_ups_in(issue))
  if total > 0 { db.tallies.put(number, Tally { total }) }
  db.backlogs.insert(number, Backlog { due: tx.now })
}

fn count_readers(db: State, number: Int, followed_up: [Text]) -> Int {
  var found = 0
  for row in db.readers.all() {
    if wants_some(row.value(), number, followed_up) { found += 1 }
  }

  found
}

pub fn wants_some(saved: Reader, number: Int, followed_up: [Text]) -> Bool {
  saved.since.any((topic, first) => {
    first <= number and match topic {
      :every_issue => true
      :story(id) => followed_up.has(id)
    }
  })
}

fn follow_ups_in(issue: Issue) -> List<Text> {
  claim every id: Text {
    result.has(id) == issue.stories.any(it => it.thread_id == id and it.is_follow_up())
  }

  issue.stories.filter(it => it.is_follow_up()).map(it => it.thread_id)
}

// ## 2. In the backlog

// Moves the next few addresses out of an issue's backlog. If there's no room, it's run again later.
pub fn queue_batch(edit db: State, edit tx: Tx, number: Int, batch_size: Size = 200) {
  backlog = db.backlogs.get(number) else panic("a row that's due is there")
  issue = db.issues.get(number) else panic("only a published issue is mailed")

  // The batch ends where the rest begins, so no address is in both or in neither.
  rest_from = address_at(db, backlog.from, skipping: batch_size)
  batch = recipients(db, number, issue, backlog.from, before: rest_from)
  put_in_outbox(edit db, edit tx, number, batch)
  advance_backlog(edit db, number, backlog, rest_from)
}

// Counts along the addresses that have a row, and returns none if they run out.
fn address_at(db: State, from: Str, skipping: Size) -> Text? {
  copy db.readers.all().from(from).limit(skipping + 1).keys().get(skipping)
}

fn recipients(db: State, number: Int, issue: Issue, from: Text, before: Text?) -> List<Text> {
  claim every address: Text {
    is_in_range = from <= address and (if before is some(end) { address < end })
    result.has(address) == (is_in_range and wants(db.readers.row(address), number, issue))
  }

  followed_up = follow_ups_in(issue)
  db.readers.all().from(from).before(before).keys().filter(address => {
    db.readers.get(address) is some(saved) and wants_some(saved, number, followed_up)
  })
}

// The backlog ends if there's no rest. A step of `jobs.when_due` has to change its row's time, and
// a millisecond leaves it due.
fn advance_backlog(edit db: State, number: Int, backlog: Backlog, rest_from: Text?) {
  if rest_from is some(from) {
    db.backlogs.put(number, Backlog { from, due: backlog.due + 1ms })
  } else {
    db.backlogs.remove(number)
  }
}

// Call this once an address's row has gone, so that no backlog keeps a copy of it as its start.
pub fn advance_backlogs_past(edit db: State, address: Str) {
  claim passes_no_reader(old db, db)

  rest_from = address_at(db, address, skipping: 0)
  for number in db.backlogs.all().keys() {
    invariant passes_no_reader(old db, db)

    if db.backlogs.get(number) is some(backlog) and backlog.from == address {
      advance_backlog(edit db, number, backlog, rest_from)
    }
  }
}

// Whether backlogs have only moved forward, and only past addresses that have no row.
pub spec fn passes_no_reader(before: State, after: State) -> Bool {
  every number: Int {
    (was, now) = (before.backlogs.row(number)?.from, after.backlogs.row(number)?.from)
    (if now is some(to) { was is some(from) and from <= to }) and every address: Text {
      if was is some(from) and from <= address and after.readers.row(address) is not none {
        now is some(to) and to <= address
      }
    }
  }
}

// ## 3. In the outbox, with a job

// `reader` is the hash of their stop code, so that no job holds an address.
pub data QueuedMail { number: Int, reader: Text }

pub QueuedMail is Json { is_saved = true }

pub data IssueMails {}

pub IssueMails is jobs.Queue {
  name = "issue_mails"
  Value = QueuedMail
  max_backlog_from_jobs = system.no_limit  // A mailing is as long as its list of readers.
}

fn put_in_outbox(edit db: State, edit tx: Tx, number: Int, addresses: [Text]) {
  for done, address in addresses {
    invariant every n: Int {
      every other: Text {
        (db.outbox.row((n, other)) is not none)
          == ((old db.outbox).row((n, other)) is not none
            or (n == number and addresses[..done].has(other)))
      }
    }

    saved = db.readers.get(address) else panic("it's one of the keys")
    db.outbox.put((number, address), ())
    queued = QueuedMail { number, reader: reader.key_of(saved.stop_code) }
    IssueMails {}.add(edit tx, "{number}", queued)
  }
}

// ## 4. Settled

// Each mail is settled once, by whatever ends it first.
pub fn settle(edit db: State, number: Int, address: Str, fate: Fate) {
  if not db.outbox.has((number, address)) { return }
  add_to_tally(edit db, number, fate)
  db.outbox.remove((number, address))
}

fn add_to_tally(edit db: State, number: Int, fate: Fate) {
  var tally = db.tallies.get(number) else panic("an issue with waiting mail has a tally")
  match fate {
    :sent => tally.sent += 1
    :failed => tally.failed += 1
    :dropped => tally.dropped += 1
  }

  db.tallies.put(number, tally)
}

// ## Dropped while it waits

// Drops each waiting mail that has nothing left for this address, now that it gets only `rest`.
pub fn drop_stopped(edit db: State, address: Str, was: Reader, rest: Reader) {
  drop_from_outbox(edit db, address, rest)
  drop_from_backlogs(edit db, address, was, rest)
}

// The mail's job stays, and sends nothing once it finds that the row has gone.
fn drop_from_outbox(edit db: State, address: Str, rest: Reader) {
  numbers = db.tallies.all().keys()
  for done, number in numbers {
    invariant every key: (Int, Text) {
      if db.outbox.row(key) is not none { (old db.outbox).row(key) is not none }
    }

    invariant every earlier in numbers[..done] {
      if db.outbox.row((earlier, address)) is not none and db.issues.row(earlier) is some(issue) {
        wants(some(rest), earlier, issue)
      }
    }

    if not db.outbox.has((number, address)) { continue }
    issue = db.issues.get(number) else panic("only a published issue is mailed")
    if not wants_some(rest, number, follow_ups_in(issue)) {
      settle(edit db, number, address, :dropped)
    }
  }
}

// There's no row to remove at this stage, so the mail is only counted. Its batch will pass it over.
fn drop_from_backlogs(edit db: State, address: Str, was: Reader, rest: Reader) {
  claim identical(db, State { ..old db, tallies: db.tallies })

  for (number, backlog) in db.backlogs.all().to_list() {
    if address < backlog.from { continue }
    followed_up =
      follow_ups_in(db.issues.get(number) else panic("only a published issue is mailed"))
    if wants_some(was, number, followed_up) and not wants_some(rest, number, followed_up) {
      add_to_tally(edit db, number, :dropped)
    }
  }
}
