// Compares generated steps with a plain model, written from the rules in NOTES.md. Where the server
// works out a mail as it's sent, the model fills it in at publishing, and cuts it at each stop.
import server/scenarios { anonymous, checkpoint, set_peer, wait }
import ./circulation { Audience, numbers }
import ./mailbox { code_in, headlines_in, mails_to, stop_code_in }
import ./main { play }
import ./outcomes { record_outcome }
import ./people
import ./publishing { published }
import ./reader { Topic }
import ./stopping
import ./subscribing { asked }
import ./threads { started }

type Person = kim | lee
type Want = everything | bridge | pool

type Step =
  | confirm(Person, Want)
  | stop(Person, Want)
  | stop_all(Person)
  | publish(bridge_changed: Bool, pool_changed: Bool)
  | relay(is_up: Bool)

// `parts` has whichever of their wants gave them some of this issue.
data Mail { to: Person, number: Int, parts: List<Want>, stories: List<Text>, is_sent: Bool = false }

data Model {
  dead_links: List<(Person, Want)> = [],
  wants: List<(Person, Want)> = [],
  mails: List<Mail> = [],
  issue_count: Int = 1,
  is_relay_up: Bool = true,
}

fn Model.stop(edit self, person: Person, want: Want) {
  @wants.retain(it => it != (person, want))
  for edit mail in @mails {
    if mail.to == person and not mail.is_sent { mail.parts.retain(it => it != want) }
  }

  if not @wants.any(it => it.0 == person) { @dead_links.extend(Want.all.map(it => (person, it))) }
}

// Each issue has both threads, and those that have changed come first.
fn Model.publish(edit self, changed: [Want]) -> Audience {
  @issue_count += 1
  in_order = changed + [Want.bridge, :pool].filter(it => not changed.has(it))
  var audience = Audience { whole: 0, in_part: 0 }
  for to in Person.all {
    parts = Want.all.filter(it => @wants.has((to, it)) and (it == :everything or changed.has(it)))
    if parts.is_empty() { continue }
    if parts.has(:everything) { audience.whole += 1 } else { audience.in_part += 1 }
    @mails.push(Mail {
      to,
      number: @issue_count,
      parts,
      stories: in_order.map(it => Text(it.name)),
    })
  }

  audience
}

fn Mail.as_read(self) -> (Text, List<Text>) {
  stories = if @parts.has(:everything) { @stories } else { @parts.map(it => Text(it.name)) }
  ("No. {@number}: News {@number}", stories)
}

// Steps that are drawn freely seldom stop a mail while it waits, so each round is shaped to do
// that.
data Round {
  confirmed: [(Person, Want); 3],
  is_relay_up: Bool,
  changes: (Bool, Bool),
  stopped: (Person, Want),
  leaver: Person?,
}

type Rounds = List<Round> where it.size <= 4

fn steps_of(rounds: Rounds) -> List<Step> {
  var steps = List<Step>()
  for place, round in rounds {
    for (person, want) in round.confirmed { steps.push(:confirm(person, want)) }
    steps.push(:relay(round.is_relay_up))
    steps.push(:publish(round.changes.0, round.changes.1))
    steps.push(:stop(round.stopped.0, round.stopped.1))
    if place > 0 and round.leaver is some(person) { steps.push(:stop_all(person)) }
  }

  steps.push(:relay(true))
  steps
}

test "readers get what a plain model says" (rounds: Rounds) with scenarios {
  set_time_limit(3m)
  play(() => {
    ed = people.editor("ed")
    (bridge, pool) = (started(ed, "bridge"), started(ed, "pool"))
    _ = published(ed, [bridge, pool])
    topics: List<Topic> = [:every_issue, :story(bridge), :story(pool)]
    links = Person.all.map(person => topics.map(topic => asked(person.name, topic)))
    wait(1s)
    since = checkpoint()
    var model = Model {}
    for step in steps_of(rounds) {
      match step {
        :confirm(person, want) => {
          code = code_in(links[Int(person)][Int(want)])
          is_live = not model.dead_links.has((person, want))
          reply = anonymous().post_call(Server.subscribing.confirm(code))
          expect reply.status() == if is_live { 200 } else { 404 }
          if is_live { model.wants.push((person, want)) }
          model.dead_links.push((person, want))
        }
        :stop(person, want) => {
          if not model.wants.has((person, want)) { continue }  // The page has no button for it.
          code = stop_code_in(links[Int(person)][0])
          anonymous().send(Server.stopping.one(code, topics[Int(want)]))
          model.stop(person, want)
        }
        :stop_all(person) => {
          anonymous().send(Server.stopping.everything(stop_code_in(links[Int(person)][0])))
          for want in Want.all { model.stop(person, want) }
        }
        :publish(bridge_changed, pool_changed) => {
          var changed = List<Want>(), picks = List<Text>()
          for (want, id, has_changed) in [
            (Want.bridge, bridge, bridge_changed),
            (Want.pool, pool, pool_changed),
          ] {
            if has_changed {
              record_outcome(ed, id, :resolved, "Since No. {model.issue_count}.")
              changed.push(want)
            } else {
              picks.push(id)
            }
          }

          expect ed.send(Server.circulation.audience()) == model.publish(changed)
          _ = published(ed, picks)
        }
        :relay(is_up) => {
          set_peer("smtp", if is_up { :ok } else { :down }, optional: true)
          if is_up and not model.is_relay_up { wait(15m, jumps: 15) }
          model.is_relay_up = is_up
        }
      }

      wait(1s)
      for edit mail in model.mails {
        if model.is_relay_up and not mail.parts.is_empty() { mail.is_sent = true }
      }

      for number in 2..=model.issue_count {
        expect (numbers(ed, number) else (0, 0, 0, 0)) == model.numbers(number)
      }
    }

    for person in Person.all {
      got = mails_to(person.name, since).map(it => (it.header("subject"), headlines_in(it)))
      expected = model.mails.filter(it => it.to == person and it.is_sent).map(it => it.as_read())
      expect got.sorted() == expected.sorted()
    }
  })
}

fn Model.numbers(self, number: Int) -> (Int, Int, Int, Int) {
  mails = @mails.filter(it => it.number == number)
  (sent, dropped) = (mails.count(it => it.is_sent), mails.count(it => it.parts.is_empty()))
  (sent, mails.size - sent - dropped, 0, dropped)
}
