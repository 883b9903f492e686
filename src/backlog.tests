// Readers come and go while an issue's mail waits for room. A scene has no memory limit, and
// empties a backlog at once, so this makes the changes itself, each under `State.rules`.
import server/saved_state { Tx }
import ./digest_rules { follow_up, force_issue, sample }
import ./mailing
import ./reader { Reader, Request, Topic }
import ./roles { Role }
import ./state { State }
import ./stopping
import ./subscribing

type Person = ann | bo | cy | di | eve
type Want = everything | bridge | pool
type Step = queue | send(Person) | confirm(Person, Want) | stop(Person, Want) | stop_all(Person)

table topic_of(want: Want) -> Topic {
  :everything => :every_issue
  :bridge     => :story("bridge")
  :pool       => :story("pool")
}

fn change(edit db: State, make_edit: fn(edit State, edit Tx)) {
  before = copy db
  var tx = saved_state.fake_tx("ed", Moment.epoch(), Role.admin.rank())
  make_edit(edit db, edit tx)
  saved_state.run_rules(before, db, edit tx)
  expect tx.broken_rule is none
}

// An address is also its code for stopping.
fn add_topic(edit db: State, address: Str, want: Want) {
  if not db.readers.has(address) { db.readers.put(address, Reader { stop_code: address }) }
  (key, expires) = (reader.key_of("code"), Moment.epoch() + 1h)
  request = Request { address, topic: topic_of(want), code: "code", expires, counts_until: expires }
  db.requests.put(key, request)
  change(edit db, (after, tx) => subscribing.confirm(edit after, edit tx, "code"))
  db.requests.remove(key)
}

test "an issue goes to those who wanted it as it came out, and haven't stopped since" (
  at_first: List<(Person, Want)>,
  steps: List<Step>,
) {
  var db = sample()
  for (person, want) in at_first { add_topic(edit db, person.name, want) }

  // No. 2 follows up the bridge, and not the pool.
  change(edit db, (after, tx) => {
    force_issue(edit after, [follow_up()])
    after.backlogs.clear()  // `begin` adds the real one.
    mailing.begin(edit after, tx, 2, after.issues.get(2) else panic("it was just saved"))
  })

  var parts = at_first.filter(it => it.1 != :pool), sent = List<Person>()
  total = Person.all.count(person => parts.any(it => it.0 == person))
  for step in steps + [Step.queue, :queue, :queue] + Person.all.map(it => Step.send(it)) {
    match step {
      :queue => if db.backlogs.has(2) {
        change(edit db, (after, tx) => mailing.queue_batch(edit after, edit tx, 2, batch_size: 2))
      }
      :send(person) => if db.outbox.has((2, person.name)) {
        expect parts.any(it => it.0 == person)
        change(edit db, (after, _) => mailing.settle(edit after, 2, person.name, :sent))
        sent.push(person)
        parts.retain(it => it.0 != person)
      }
      :confirm(person, want) => add_topic(edit db, person.name, want)
      :stop(person, want) => if db.readers.has(person.name) {
        change(
          edit db,
          (after, tx) => stopping.one(edit after, edit tx, person.name, topic_of(want)),
        )
        parts.retain(it => it != (person, want))
      }
      :stop_all(person) => if db.readers.has(person.name) {
        change(edit db, (after, tx) => stopping.everything(edit after, edit tx, person.name))
        parts.retain(it => it.0 != person)
      }
    }

    waiting = Person.all.count(person => parts.any(it => it.0 == person))
    numbers = db.tallies.get(2).map(it => (it.sent, it.waiting(), it.dropped)) else (0, 0, 0)
    expect numbers == (sent.size, waiting, total - sent.size - waiting)

    // A backlog doesn't keep an address that has been forgotten.
    if db.backlogs.get(2) is some(backlog) {
      expect backlog.from.is_empty() or db.readers.has(backlog.from)
    }
  }

  expect parts.is_empty() and not db.backlogs.has(2)
}
