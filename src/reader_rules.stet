// The rules about mail to readers, which `State.rules` applies to every change. They share no
// helpers with the code that queues, confirms or stops mail.
import server/saved_state { Tx }
import ./issue { Issue }
import ./reader { Reader, Topic }
import ./state { State }

pub fn enforce(before: State, after: State, edit tx: Tx) {
  // An issue's mail
  kept_readers = tx.keeps_rule(
    "an issue is owed to just those who want some of it",
    issues_are_owed_to_their_readers(before, after),
  )
  proved require kept_readers

  kept_backlogs = tx.keeps_rule(
    "mail is only owed as its issue is published",
    only_publishing_owes_mail(before, after),
  )
  proved require kept_backlogs

  kept_outbox = tx.keeps_rule(
    "each mail is queued once, as it leaves the backlog",
    mail_is_queued_once(before, after),
  )
  proved require kept_outbox

  kept_stops = tx.keeps_rule(
    "no mail waits for someone who has stopped all of it",
    stopped_mail_is_dropped(before, after),
  )
  proved require kept_stops

  // Subscribing
  kept_consent = tx.keeps_rule(
    "an address gets only what it has confirmed",
    topics_are_confirmed(before, after, tx),
  )
  proved require kept_consent

  kept_links = tx.keeps_rule(
    "a link to confirm works once, for 24 hours",
    links_work_once_for_a_day(before, after, tx),
  )
  proved require kept_links
}

// ## What each rule means

// A new issue's backlog has every address, and gives up none that wants it but to the outbox. The
// next two rules keep the outbox from having had any of those before.
fn issues_are_owed_to_their_readers(before: State, after: State) -> Bool {
  starts_with_everyone = after.issues.all_changes(before.issues, (number, _, new_issue) => {
    new_issue is none or after.backlogs.get(number)?.from == ""
  })

  starts_with_everyone
    and after.backlogs.all_changes(before.backlogs, (number, old_backlog, now) => {
      was = old_backlog else return true
      issue = before.issues.get(number) else return true
      after.readers.all().from(was.from).before(now?.from).keys().all(address => {
        key = (number, copy address)
        if wants(after.readers.get(address), number, issue) {
          after.outbox.has(key)
        } else {
          before.outbox.has(key) or not after.outbox.has(key)
        }
      })
    })
}

// So an address that has left a backlog never comes back.
fn only_publishing_owes_mail(before: State, after: State) -> Bool {
  after.backlogs.all_changes(before.backlogs, (number, old_backlog, new_backlog) => {
    now = new_backlog else return true
    was = old_backlog else return after.issues.has(number) and not before.issues.has(number)
    was.from <= now.from
  })
}

pub fn mail_is_queued_once(before: State, after: State) -> Bool {
  after.outbox.all_changes(before.outbox, (key, _, waiting) => {
    (number, address) = key
    waiting is none
      or (after.readers.has(address)
        and is_in_backlog(before, number, address)
        and not is_in_backlog(after, number, address))
  })
}

fn is_in_backlog(db: State, number: Int, address: Str) -> Bool {
  db.backlogs.get(number) is some(backlog) and backlog.from <= address
}

fn stopped_mail_is_dropped(before: State, after: State) -> Bool {
  after.readers.all_changes(before.readers, (address, was, now) => {
    before.tallies.all().keys().all(number => {
      if not after.outbox.has((number, address)) { return true }
      issue = before.issues.get(number) else return true
      wants(now, number, issue) or not wants(was, number, issue)
    })
  })
}

fn topics_are_confirmed(before: State, after: State, tx: Tx) -> Bool {
  after.readers.all_changes(before.readers, (address, was, now) => {
    (now else return true).since.all((topic, first) => {
      was?.since.get(topic) == first
        or (first == before.issues.size() + 1 and uses_up_a_link(before, after, tx, address, topic))
    })
  })
}

fn uses_up_a_link(before: State, after: State, tx: Tx, address: Str, topic: Topic) -> Bool {
  before.requests.all_with_key(it => it.address, address).keys().any(key => {
    request = before.requests.get(key) else return false
    request.topic == topic
      and request.is_open
      and tx.now < request.expires
      and after.requests.get(key)?.is_open == false
  })
}

pub fn links_work_once_for_a_day(before: State, after: State, tx: Tx) -> Bool {
  after.requests.all_changes(before.requests, (_, old_request, new_request) => {
    now = new_request else return true
    was = old_request else return now.expires == tx.now + 24h
    (now.address, now.topic, now.expires) == (was.address, was.topic, was.expires)
      and (was.is_open or not now.is_open)
  })
}

// This is true of the rows themselves, so it's one of `State.invariants`.
pub fn tallies_add_up(before: State, after: State) -> Bool {
  after.outbox.all_changes(before.outbox, (key, _, _) => adds_up(after, key.0))
    and after.backlogs.all_changes(before.backlogs, (number, _, _) => {
      not after.tallies.has(number) or adds_up(after, number)
    })
    and after.tallies.all_changes(before.tallies, (number, was, now) => {
      adds_up(after, number) and (was is none or was?.total == now?.total)
    })
}

fn adds_up(db: State, number: Int) -> Bool {
  tally = db.tallies.get(number) else return false
  counted = tally.sent + tally.failed + tally.dropped + db.outbox.count_under(number)
  counted == tally.total or (counted < tally.total and db.backlogs.has(number))
}

// Whether an address had confirmed, before this issue came out, that it wants some of it.
pub fn wants(found: Reader?, number: Int, issue: Issue) -> Bool {
  (found else return false).since.any((topic, first) => {
    first <= number and match topic {
      :every_issue => true
      :story(id) => issue.stories.any(story => {
        story.thread_id == id and story.previous_issue is not none and story.changes.size > 0
      })
    }
  })
}
