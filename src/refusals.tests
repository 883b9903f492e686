// What becomes of mail that the relay refuses.
import server/scenarios {
  PeerResponse, TestClient, anonymous, becomes_true, checkpoint, kill, set_peer, start, stored_rows,
  wait,
}
import ../share/joining { anyone_may_join }
import ./account { ask_to_join, joined, signed_in }
import ./circulation { numbers }
import ./mailbox { awaited_mails_to, code_in, copies_of, mails_to, only_mail_to, stop_code_in }
import ./mailing { digest_read_by }
import ./main { play }
import ./people { send_invitation }
import ./publishing { published }
import ./relay { Relay, Stage, answer_for, play_with_relay }
import ./reset
import ./stopping
import ./subscribing { ask_for, asked, press_confirm }

with scenarios, Relay = relay.new_script()

test "mail waits for a relay that's set up wrongly, and only an unknown address fails" {
  play_with_relay(() => {
    names: [Str] = ["a", "b", "c", "d", "e"]
    (ed, bridge) = digest_read_by(names)
    _ = published(ed, [bridge])
    wait(1s)
    Relay.upset("a@", :recipient, :says("550 SMTP AUTH is required"))
    Relay.upset("b@", :recipient, :says("554 5.7.1 Relay access denied"))
    Relay.upset("c@", :recipient, :says("553 5.7.1 Sender address rejected: not logged in"))
    Relay.upset("d@", :recipient, :says("550 5.1.1 No such user"))
    _ = published(ed, [bridge])
    wait(1s)
    expect copies_of(2, "e") == 1 and numbers(ed, 2) == (1, 3, 1, 0)

    kill()
    start([])
    wait(1h)
    Relay.mend()
    wait(15m)
    expect names.map(name => copies_of(2, name)) == [1, 1, 1, 0, 1]
    expect numbers(ed, 2) == (4, 0, 1, 0)

    _ = published(ed, [bridge])
    wait(1s)
    expect numbers(ed, 3) == (5, 0, 0, 0)
  })
}

test "mail that's refused every time waits for three days, or until its reader stops it" {
  set_time_limit(2m)
  play_with_relay(() => {
    (ed, bridge) = digest_read_by(["f", "g"])
    Relay.upset("f@", :message, :says("554 5.7.0 Daily quota exceeded"))
    Relay.upset("g@", :recipient, :says("550 No such user"))
    _ = published(ed, [bridge])
    wait(48h)
    expect numbers(ed, 1) == (0, 2, 0, 0)
    anonymous().send(Server.stopping.everything(stop_code_in(mails_to("g")[0])))
    expect numbers(ed, 1) == (0, 1, 0, 1)
    wait(48h)
    expect numbers(ed, 1) == (0, 0, 1, 1)
  })
}

test "a link to confirm arrives once the relay is mended" {
  play_with_relay(() => {
    Relay.upset("", :recipient, :says("554 5.7.1 Relay access denied"))
    ask_for("kim")
    wait(1h)
    Relay.mend()
    wait(15m)
    press_confirm(awaited_mails_to("kim")[0])
  })
}

test "an invitation to an unknown address is given up, and can be sent again" {
  play_with_relay(() => {
    ed = people.editor("ed")
    Relay.upset("dee@", :recipient, :says("550 5.1.1 No such user"))
    send_invitation(ed, "dee")
    wait(1m)
    Relay.mend()
    wait(1h)
    expect mails_to("dee").is_empty()

    since = checkpoint()
    send_invitation(ed, "dee")
    code = code_in(only_mail_to("dee", since), "/reset")
    anonymous().send(Server.reset.set_password(code, "a-password"))
    expect signed_in("dee").send(Server.account.my_name()) == "dee"
  })
}

// ## Refusals that have only a code, from the scene's own relay

test "a refusal that has no status waits, whatever its code" {
  play(() => {
    (ed, bridge) = digest_read_by(["a", "b"])
    answer_for("a", :status(each(450, 452, 550, 551, 552, 553, 554)))
    _ = published(ed, [bridge])
    wait(10s)
    expect numbers(ed, 1) == (1, 1, 0, 0)
  })
}

test "a relay that wants a login fails no mail" {
  play(() => {
    (ed, bridge) = digest_read_by(["a", "b"])
    set_peer("smtp", :status(530))
    _ = published(ed, [bridge])
    wait(1h)
    set_peer("smtp", :ok)
    wait(15m)
    expect numbers(ed, 1) == (2, 0, 0, 0)
  })
}

test "addresses that are refused hold up no confirmation and no code to join" {
  play(() => {
    names = List.filled_by(12, i => Text("bad{i}"))
    (ed, bridge) = digest_read_by(names.map(it => it[..]))
    answer = PeerResponse.status(each(450, 550))
    for name in names { answer_for(name, answer) }
    _ = published(ed, [bridge])
    for name in names { ask_for(name) }
    wait(1s)

    since = checkpoint()
    _ = (asked("kim"), joined("ann"))
    expect checkpoint().at - since.at < 5_000
  })
}

// ## Any refusal

// A status is about a mailbox or its domain, or else about the relay, the sender or the message.
table Status     | words: Str    | is_unknown_address: Bool {
  no_mailbox     | "5.1.1 "      | true
  no_domain      | "5.1.2 "      | true
  unsaid         | ""            | false
  some_address   | "5.1.0 "      | false
  bad_sender     | "5.1.8 "      | false
  null_mx        | "5.1.10 "     | false
  mailbox_full   | "5.2.2 "      | false
  too_large      | "5.3.4 "      | false
  not_allowed    | "5.7.1 "      | false
  for_now        | "4.1.1 "      | false
  only_mentioned | "Host 5.1.1 " | false
}

type Code = Int where it is 421 | 450 | 452 | 500 | 530 | 535 | 550..=554

data Refusal { stage: Stage, code: Code, status: Status, has_two_lines: Bool }

// Relays often quote the address.
fn Refusal.text(self) -> Text {
  last = "{@code} {@status.words}<bad0@example.com> is refused"
  if @has_two_lines { "{@code}-{@status.words}Sorry\r\n{last}" } else { last }
}

// Until the relay has heard the recipient, it can only mean the sender's address.
fn Refusal.is_for_good(self) -> Bool {
  @status.is_unknown_address and @code >= 550 and @stage != :sender
}

fn Refusal.give_to(self, prefix: Str) {
  Relay.upset(if @stage == :sender { "" } else { prefix }, @stage, :says(@text()))
}

test "only an unknown address loses mail of any kind" (refusal: Refusal) {
  set_time_limit(3m)
  play_with_relay(() => loses_only_unknown_addresses(refusal))
}

test "every status is read alike at every stage" {
  set_time_limit(3m)
  (stage, status) = (Stage.all[each(0..4)], Status.all[each(0..Status.all.size)])
  if each(false, true) { Relay.offer_pipelining() }
  play_with_relay(() => {
    loses_only_unknown_addresses(Refusal { stage, code: 550, status, has_two_lines: false })
  })
}

fn loses_only_unknown_addresses(refusal: Refusal) {
  (ed, bridge) = digest_read_by(["bad0"])
  since = checkpoint()
  refusal.give_to("")
  _ = published(ed, [bridge])
  ask_for("asker")
  send_invitation(ed, "invitee")
  anonymous().send(Server.reset.send_link("admin@example.com"))
  ask_to_join("joiner")
  wait(20m, jumps: 10)
  is_lost = refusal.is_for_good()
  expect numbers(ed, 1) == if is_lost { (0, 0, 1, 0) } else { (0, 1, 0, 0) }
  expect since.places_reached("bad0@example.com").is_empty()
  expect stored_rows("kit_jobs").all(row => not row.value.contains("bad0@"))

  Relay.mend()
  wait(30m, jumps: 15)
  copies = if is_lost { 0 } else { 1 }
  expect copies_of(1, "bad0") == copies
  for name in ["asker", "invitee", "admin"] { expect mails_to(name).size == copies }
  if anyone_may_join { expect mails_to("joiner").size == copies }
}

test "refused mail holds up no other, at its first try or later" {
  set_time_limit(3m)
  (stage, code) = (each(Stage.recipient, :message), each(421, 450, 530, 550, 554))
  play_with_relay(() => {
    crowd = List.filled_by(20, i => Text("bad{i}"))
    (ed, bridge) = digest_read_by((crowd + ["good"]).map(it => it[..]))
    Refusal { stage, code, status: :unsaid, has_two_lines: false }.give_to("bad")
    for name in crowd {
      ask_for(name)
      ask_to_join(name)
      send_invitation(ed, name)
    }

    for number in 1..=3 {
      _ = published(ed, [bridge])
      ask_for("asker{number}")
      ask_to_join("joiner{number}")
      send_invitation(ed, "invitee{number}")
      wait(1s)
      expect copies_of(number, "good") == 1
      expect mails_to("asker{number}").size == 1
      if anyone_may_join { expect mails_to("joiner{number}").size == 1 }

      // Stet paces this queue by a fraction of a second after each refusal.
      expect becomes_true(5s, () => mails_to("invitee{number}").size == 1)
      wait(5m)
    }
  })
}

test "no refused mail is tried for more than three days" {
  set_time_limit(3m)
  play_with_relay(() => {
    (ed, bridge) = digest_read_by(["kim"])
    Relay.upset("", :recipient, :says("550 Refused"))
    ask_for("asker")
    ask_to_join("joiner")
    send_invitation(ed, "invitee")
    anonymous().send(Server.reset.send_link("admin@example.com"))
    _ = published(ed, [bridge])
    wait(75h)
    Relay.mend()
    wait(2h)
    for name in ["asker", "joiner", "invitee", "admin"] { expect mails_to(name).is_empty() }
    expect copies_of(1, "kim") == 0
  })
}
