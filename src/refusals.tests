// What becomes of mail that the relay refuses.
import server/scenarios { TestClient, anonymous, kill, start, wait }
import ./account { signed_in }
import ./circulation { numbers }
import ./publishing { published }
import ./relay { Relay, code_for, play_with_relay, subscribe }
import ./stopping
import ./subscribing { ask_for }
import ./threads { started }

with scenarios, Relay = relay.new_script()

// Returns an editor and a thread, once these readers take every issue.
fn digest_read_by(names: [Str]) -> (TestClient, Text) {
  for name in names { subscribe(name) }
  admin = signed_in("admin")
  (admin, started(admin, "Bridge"))
}

fn copies_of(number: Int, name: Str) -> Int {
  Relay.mails_to(name).count(it => it.contains("Subject: No. {number}:"))
}

test "mail waits for a relay that's set up wrongly, and only an unknown address fails" {
  play_with_relay(() => {
    names: [Str] = ["a", "b", "c", "d", "e"]
    (ed, bridge) = digest_read_by(names)
    _ = published(ed, [bridge])
    wait(1s)
    Relay.upset("a@", :recipient, :says("550 SMTP AUTH is required"))
    Relay.upset("b@", :recipient, :says("554 5.7.1 Relay access denied"))
    Relay.upset("c@", :recipient, :says("553 5.7.1 Sender address rejected: not logged in"))
    Relay.upset("d@", :recipient, :says("550 5.1.1 No such user"))
    _ = published(ed, [bridge])
    wait(1s)
    expect copies_of(2, "e") == 1 and numbers(ed, 2) == (1, 3, 1, 0)

    kill()
    start([])
    wait(1h)
    Relay.mend()
    wait(15m)
    expect names.map(name => copies_of(2, name)) == [1, 1, 1, 0, 1]
    expect numbers(ed, 2) == (4, 0, 1, 0)

    _ = published(ed, [bridge])
    wait(1s)
    expect numbers(ed, 3) == (5, 0, 0, 0)
  })
}

test "mail that's refused every time waits for three days, or until its reader stops it" {
  set_time_limit(2m)
  play_with_relay(() => {
    (ed, bridge) = digest_read_by(["f", "g"])
    Relay.upset("f@", :message, :says("554 5.7.0 Daily quota exceeded"))
    Relay.upset("g@", :recipient, :says("550 No such user"))
    _ = published(ed, [bridge])
    wait(48h)
    expect numbers(ed, 1) == (0, 2, 0, 0)
    anonymous().send(Server.stopping.everything(code_for("g", 0, "/stop")))
    expect numbers(ed, 1) == (0, 1, 0, 1)
    wait(48h)
    expect numbers(ed, 1) == (0, 0, 1, 1)
  })
}

test "a link to confirm arrives once the relay is mended" {
  play_with_relay(() => {
    Relay.upset("", :recipient, :says("554 5.7.1 Relay access denied"))
    ask_for("kim")
    wait(1h)
    Relay.mend()
    wait(15m)
    anonymous().send(Server.subscribing.confirm(code_for("kim", 0, "/confirm")))
  })
}
