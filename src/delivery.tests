// An issue's mail through outages and crashes. refusals.tests and hangs.tests have a relay's other
// troubles, for every kind of mail.
import server/scenarios {
  Behavior, PeerResponse, TestClient, anonymous, checkpoint, kill, set_peer, set_peer_behavior,
  start, wait,
}
import ./account { joined }
import ./circulation { numbers }
import ./drafting { desk_of }
import ./mailbox { copies_of, mails_to, only_mail_to, stop_code_in }
import ./mailing { digest_read_by }
import ./main { play }
import ./outcomes { record_outcome, undo_outcome }
import ./people
import ./publishing { prepare, published }
import ./relay { answer_for }
import ./stopping
import ./subscribing { ask_for, asked, subscribed }
import ./threads { started }

with scenarios

test "mail outlasts an outage and a crash, but for what's stopped" {
  play(() => {
    (ed, bridge) = digest_read_by(["a", "b", "c", "d"])
    first = checkpoint()
    _ = published(ed, [bridge])
    code = stop_code_in(only_mail_to("c", first))

    set_peer("smtp", :down)
    second = checkpoint()
    _ = published(ed, [bridge])
    expect numbers(ed, 2) == (0, 4, 0, 0) and checkpoint().at - second.at < 2_000
    anonymous().send(Server.stopping.everything(code))
    kill()
    start([])
    wait(1h)
    set_peer("smtp", :ok)
    answer_for("d", :status(550))
    wait(15m)
    expect ["a", "b", "c"].map(name => mails_to(name, second).size) == [1, 1, 0]
    expect numbers(ed, 2) == (2, 1, 0, 1)

    answer_for("d", :ok)
    wait(15m)
    expect numbers(ed, 2) == (3, 0, 0, 1)
    third = checkpoint()
    _ = published(ed, [bridge])
    for name in ["a", "b", "d"] { _ = only_mail_to(name, third) }
    expect numbers(ed, 3) == (3, 0, 0, 0)
  })
}

// slow/another_release.py does this with two builds.
test "waiting mail and a line that was saved after an undo outlast a crash" {
  play(() => {
    (ann, ed) = (joined("ann"), people.editor("ed"))
    subscribed("kim")
    wait(1s)
    set_peer("smtp", :down)
    bridge = started(ann, "Bridge")
    _ = published(ed, [bridge])
    record_outcome(ann, bridge, :fell_through)
    undo_outcome(ann, bridge)
    record_outcome(ann, bridge, :resolved)
    seen = prepare(ed)
    kill()
    set_peer("smtp", :ok)
    start([])

    expect desk_of(ed).follow_ups[0].progress == :ready
    ed.send(Server.publishing.publish(seen))
    wait(15m)
    expect (copies_of(1, "kim"), copies_of(2, "kim")) == (1, 1)
    expect mails_to("kim").any(it => it.body.lines().has("Was open in No. 1 → Resolved, Mar 1"))
    expect mails_to("kim").all(it => not it.contains("Fell through"))
  })
}

test "mail is retried for three days, and then fails" {
  set_time_limit(2m)
  play(() => {
    (ed, bridge) = digest_read_by(["a", "b"])
    set_peer("smtp", each(:down, :stall, :status(451)))
    _ = published(ed, [bridge])
    wait(72h - 10m)
    expect numbers(ed, 1) == (0, 2, 0, 0)
    wait(40m)
    expect numbers(ed, 1) == (0, 0, 2, 0)

    set_peer("smtp", :ok)
    since = checkpoint()
    wait(1h)
    _ = published(ed, [bridge])
    expect only_mail_to("a", since).header("subject") == "No. 2: News 2"
  })
}

test "mail is still sent by a server that was down for longer than that" {
  play(() => {
    (ed, bridge) = digest_read_by(["a"])
    set_peer("smtp", :down)
    _ = published(ed, [bridge])
    kill()
    wait(96h)
    set_peer("smtp", :ok)
    since = checkpoint()
    start([])
    _ = only_mail_to("a", since)
  })
}

test "whatever fails, an issue that's out reaches each reader, and one that isn't reaches none" {
  set_time_limit(3m)
  play(() => {
    (ed, bridge) = digest_read_by(["a", "b"])
    (press, since) = (Server.publishing.publish(prepare(ed, [bridge])), checkpoint())
    simulate(() => {
      _ = ed.post_call(press)
      wait(1s)
    })

    wait(30m, jumps: 10)
    if anonymous().send(Server.digest.issue_count()) == 0 {
      expect since.outgoing_calls("MAIL").is_empty() and numbers(ed, 1) is none
      return
    }

    expect numbers(ed, 1) == (2, 0, 0, 0)
    for name in ["a", "b"] {
      // A second copy has the same id, by which a mailbox can hide it.
      ids = mails_to(name, since).map(it => it.header("message-id"))
      expect ids.first() is some(id) and ids.all(it => it == id)
    }
  })
}

test "a long line of mail also fails after three days, or goes soon after the relay is back" {
  set_time_limit(3m)
  play(() => {
    names = List.filled_by(100, i => Text("reader{i}"))
    (ed, bridge) = digest_read_by(names.map(it => it[..]))
    set_peer("smtp", :down)
    _ = published(ed, [bridge])
    wait(48h)
    _ = published(ed, [bridge])
    wait(24h - 10m)
    expect numbers(ed, 1) == (0, 100, 0, 0)
    wait(2h)
    expect (numbers(ed, 1), numbers(ed, 2)) == ((0, 0, 100, 0), (0, 100, 0, 0))
    set_peer("smtp", :ok)
    wait(20m)
    expect numbers(ed, 2) == (100, 0, 0, 0)
  })
}
