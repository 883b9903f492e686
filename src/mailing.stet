// Who is owed each issue by mail, and what has become of that mail.
import json { Json }
import server/backend { Tx }
import server/jobs { Queue }
import ./issue { Issue }
import ./reader { Fate, Reader, Tally }
import ./reader_rules { wants }
import ./state { State }

// `reader` is the hash of their stop code, so that no job holds an address.
pub data Owed { number: Int, reader: Text }

pub Owed is Json { is_saved = true }

pub data IssueMails {}

pub IssueMails is jobs.Queue {
  name = "issue_mails"
  Value = Owed
}

// Call this in the change that publishes the issue, so that no crash can come between the two.
pub fn owe(edit db: State, edit tx: Tx, number: Int, issue: Issue) {
  addresses = recipients(db, number, issue)
  if addresses.is_empty() { return }
  db.tallies.put(number, Tally { owed: addresses.size })
  for done, address in addresses {
    invariant every n: Int {
      every other: Text {
        (db.outbox.row((n, other)) is not none)
          == ((old db.outbox).row((n, other)) is not none
            or (n == number and addresses[..done].has(other)))
      }
    }

    saved = db.readers.get(address) else panic("it's one of the keys")
    db.outbox.put((number, address), ())
    IssueMails {}.add(edit tx, "{number}", Owed { number, reader: reader.key_of(saved.stop_code) })
  }
}

fn recipients(db: State, number: Int, issue: Issue) -> List<Text> {
  claim every address: Text {
    result.has(address) == wants(db.readers.row(address), number, issue)
  }

  followed_up = follow_ups_in(issue)
  db.readers.all().keys().filter(address => {
    db.readers.get(address) is some(saved) and wants_some(saved, number, followed_up)
  })
}

// Drops each waiting mail that has nothing left for this address.
pub fn drop_unwanted(edit db: State, address: Str, rest: Reader) {
  numbers = db.tallies.all().keys()
  for done, number in numbers {
    invariant every key: (Int, Text) {
      if db.outbox.row(key) is not none { (old db.outbox).row(key) is not none }
    }

    invariant every earlier in numbers[..done] {
      if db.outbox.row((earlier, address)) is not none and db.issues.row(earlier) is some(issue) {
        wants(some(rest), earlier, issue)
      }
    }

    if not db.outbox.has((number, address)) { continue }
    issue = db.issues.get(number) else panic("only a published issue is owed")
    if not wants_some(rest, number, follow_ups_in(issue)) {
      settle(edit db, number, address, :dropped)
    }
  }
}

fn follow_ups_in(issue: Issue) -> List<Text> {
  claim every id: Text {
    result.has(id) == issue.stories.any(it => it.thread_id == id and it.is_follow_up())
  }

  issue.stories.filter(it => it.is_follow_up()).map(it => it.thread_id)
}

pub fn wants_some(saved: Reader, number: Int, followed_up: [Text]) -> Bool {
  saved.since.any((topic, first) => {
    first <= number and match topic {
      :every_issue => true
      :story(id) => followed_up.has(id)
    }
  })
}

// Takes a mail out of the outbox, and counts it. Each is counted once, by whatever ends it first.
pub fn settle(edit db: State, number: Int, address: Str, fate: Fate) {
  if not db.outbox.has((number, address)) { return }
  var tally = db.tallies.get(number) else panic("an issue with waiting mail has a tally")
  match fate {
    :sent => tally.sent += 1
    :failed => tally.failed += 1
    :dropped => tally.dropped += 1
  }

  db.tallies.put(number, tally)
  db.outbox.remove((number, address))
}
