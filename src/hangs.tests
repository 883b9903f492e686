// How long mail waits behind addresses at which the relay never answers.
import server/scenarios { TestClient, anonymous, becomes_true, wait }
import ../share/joining { anyone_may_join }
import ./account { ask_to_join, signed_in }
import ./mailbox { mails_to }
import ./people { send_invitation }
import ./publishing { published }
import ./relay { Relay, Stage, play_with_relay }
import ./reset
import ./subscribing { ask_for, subscribed }
import ./threads { started }

with scenarios, Relay = relay.new_script()

fn get_mail_within(limit: Duration, names: [Str]) -> Bool {
  becomes_true(limit, () => names.all(name => not mails_to(name).is_empty()))
}

test "a code to join goes within a minute, behind eight that hang" {
  if not anyone_may_join { return }
  play_with_relay(() => {
    Relay.upset("hang", :recipient, :hangs)
    for i in 0..8 { ask_to_join("hang{i}") }
    wait(1s)
    ask_to_join("good")
    expect get_mail_within(1m, ["good"])
  })
}

test "an invitation and a link to reset a password do too, behind nine" {
  play_with_relay(() => {
    Relay.upset("hang", :recipient, :hangs)
    admin = signed_in("admin")
    for i in 0..9 { send_invitation(admin, "hang{i}") }
    send_invitation(admin, "good")
    anonymous().send(Server.reset.send_link("admin@example.com"))
    expect get_mail_within(1m, ["good", "admin"])
  })
}

// Those that hang are tried again, so good mail has to get past them at any moment.
test "account mail goes within a minute, wherever nine hang and however long ago they began" {
  set_time_limit(3m)
  (stage, gap) = (each(Stage.recipient, :data, :message), each(0s, 7s, 43s))
  play_with_relay(() => {
    Relay.upset("hang", stage, :hangs)
    admin = signed_in("admin")
    for i in 0..9 {
      ask_to_join("hanger{i}")
      send_invitation(admin, "hang{i}")
    }

    for i in 0..8 {
      wait(gap)
      ask_to_join("joiner{i}")
      send_invitation(admin, "invitee{i}")
      expect get_mail_within(
        1m,
        if anyone_may_join { ["invitee{i}", "joiner{i}"] } else { ["invitee{i}"] },
      )
    }
  })
}

test "a relay that's only slow still gets each account mail, once" {
  play_with_relay(() => {
    for stage in Stage.all { Relay.upset("", stage, :accepts_after(25s)) }
    ask_to_join("joiner")
    send_invitation(signed_in("admin"), "invitee")
    wait(10m)
    expect mails_to("invitee").size == 1
    if anyone_may_join { expect mails_to("joiner").size == 1 }
  })
}

// ## The limits that README.md gives

test "more than that hold up account mail for eight seconds each" {
  set_time_limit(2m)
  play_with_relay(() => {
    Relay.upset("hang", :recipient, :hangs)
    admin = signed_in("admin")
    for i in 0..32 { send_invitation(admin, "hang{i}") }
    send_invitation(admin, "good")
    expect get_mail_within(8s * 32, ["good"])
  })
}

test "they hold up a link to confirm for two seconds each" {
  set_time_limit(2m)
  play_with_relay(() => {
    Relay.upset("hang", :recipient, :hangs)
    for i in 0..320 { ask_for("hang{i}") }
    ask_for("good")
    expect get_mail_within(2s * 320, ["good"])
  })
}

test "they hold up an issue for 30 seconds each" {
  set_time_limit(2m)
  play_with_relay(() => {
    for i in 0..7 { subscribed("hang{i}") }
    others = List.filled_by(20, i => Text("reader{i}"))
    for name in others { subscribed(name) }
    Relay.upset("hang", :recipient, :hangs)
    admin = signed_in("admin")
    _ = published(admin, [started(admin, "Bridge")])
    expect becomes_true(30s * 7, () => others.all(name => mails_to(name).size == 2))
  })
}
