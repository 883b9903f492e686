// Who is owed each issue by mail, and what has become of that mail.
import json { Json }
import server/backend { Tx }
import server/jobs { Queue }
import ./issue { Issue }
import ./reader { Fate, Reader, Tally }
import ./state { State }

// `reader` is the hash of their stop code, so that no job holds an address.
pub data Owed { number: Int, reader: Text }

pub Owed is Json { is_saved = true }

pub data IssueMails {}

pub IssueMails is jobs.Queue {
  name = "issue_mails"
  Value = Owed
}

// Call this in the change that publishes the issue, so that no crash can come between the two.
pub fn owe(edit db: State, edit tx: Tx, number: Int, issue: Issue) {
  followed_up = follow_ups_in(issue)
  for (address, saved) in db.readers.all().to_list() {
    if not wants_some(saved, number, followed_up) { continue }
    db.outbox.put((number, address), ())
    IssueMails {}.add(edit tx, "{number}", Owed { number, reader: reader.key_of(saved.stop_code) })
  }

  owed = db.outbox.count_under(number)
  if owed > 0 { db.tallies.put(number, Tally { owed }) }
}

pub fn follow_ups_in(issue: Issue) -> List<Text> {
  issue.stories.filter(it => it.is_follow_up()).map(it => it.thread_id)
}

pub fn wants_some(saved: Reader, number: Int, followed_up: [Text]) -> Bool {
  saved.since.any((topic, first) => {
    first <= number and match topic {
      :every_issue => true
      :story(id) => followed_up.has(id)
    }
  })
}

// Takes a mail out of the outbox, and counts it. Each is counted once, by whatever ends it first.
pub fn settle(edit db: State, number: Int, address: Str, fate: Fate) {
  if not db.outbox.has((number, address)) { return }
  var tally = db.tallies.get(number) else panic("an issue with waiting mail has a tally")
  match fate {
    :sent => tally.sent += 1
    :failed => tally.failed += 1
    :dropped => tally.dropped += 1
  }

  db.tallies.put(number, tally)
  db.outbox.remove((number, address))
}
