// What each rule about mail to readers means. `State.rules` applies them to every change. They
// share no helpers with the code that owes, confirms or stops mail.
import server/saved_state { Tx }
import ./issue { Issue }
import ./reader { Reader, Topic }
import ./state { State }

// The next rule keeps the outbox from having had any mail for this issue before.
pub fn issues_are_owed_to_their_readers(before: State, after: State) -> Bool {
  after.issues.all_changes(before.issues, (number, _, new_issue) => {
    issue = new_issue else return true
    before.readers.all().keys().all(address => {
      is_owed = wants(before.readers.get(address), number, issue)
      after.outbox.has((number, address)) == (is_owed or before.outbox.has((number, address)))
    })
  })
}

// So a mail that has left the outbox never comes back.
pub fn only_publishing_owes_mail(before: State, after: State) -> Bool {
  after.outbox.all_changes(before.outbox, (key, _, waiting) => {
    (number, address) = key
    waiting is none
      or (after.issues.has(number)
        and not before.issues.has(number)
        and before.readers.has(address))
  })
}

pub fn stopped_mail_is_dropped(before: State, after: State) -> Bool {
  after.readers.all_changes(before.readers, (address, was, now) => {
    before.tallies.all().keys().all(number => {
      if not after.outbox.has((number, address)) { return true }
      issue = before.issues.get(number) else return true
      wants(now, number, issue) or not wants(was, number, issue)
    })
  })
}

pub fn topics_are_confirmed(before: State, after: State, tx: Tx) -> Bool {
  after.readers.all_changes(before.readers, (address, was, now) => {
    (now else return true).since.all((topic, first) => {
      was?.since.get(topic) == first
        or (first == before.issues.size() + 1 and uses_up_a_link(before, after, tx, address, topic))
    })
  })
}

fn uses_up_a_link(before: State, after: State, tx: Tx, address: Str, topic: Topic) -> Bool {
  before.requests.all_with_key(it => it.address, address).keys().any(key => {
    request = before.requests.get(key) else return false
    request.topic == topic
      and request.is_open
      and tx.now < request.expires
      and after.requests.get(key)?.is_open == false
  })
}

pub fn links_work_once_for_a_day(before: State, after: State, tx: Tx) -> Bool {
  after.requests.all_changes(before.requests, (_, old_request, new_request) => {
    now = new_request else return true
    was = old_request else return now.expires == tx.now + 24h
    (now.address, now.topic, now.expires) == (was.address, was.topic, was.expires)
      and (was.is_open or not now.is_open)
  })
}

// This is true of the rows themselves, so it's one of `State.invariants`.
pub fn tallies_add_up(before: State, after: State) -> Bool {
  after.outbox.all_changes(before.outbox, (key, _, _) => adds_up(after, key.0))
    and after.tallies.all_changes(before.tallies, (number, was, now) => {
      adds_up(after, number) and (was is none or was?.owed == now?.owed)
    })
}

fn adds_up(db: State, number: Int) -> Bool {
  tally = db.tallies.get(number) else return false
  tally.sent + tally.failed + tally.dropped + db.outbox.count_under(number) == tally.owed
}

// Whether an address had confirmed, before this issue came out, that it wants some of it.
pub fn wants(found: Reader?, number: Int, issue: Issue) -> Bool {
  (found else return false).since.any((topic, first) => {
    first <= number and match topic {
      :every_issue => true
      :story(id) => issue.stories.any(story => {
        story.thread_id == id and story.previous_issue is not none and story.changes.size > 0
      })
    }
  })
}
