// How long mail waits behind addresses at which the relay never answers.
import server/scenarios { TestClient, anonymous, becomes_true, wait }
import ../share/joining { anyone_may_join }
import ./account { ask_to_join, signed_in }
import ./people
import ./relay { Relay, play_with_relay }
import ./reset

with scenarios, Relay = relay.new_script()

fn invite(editor: TestClient, name: Str) {
  editor.send(Server.people.invite(name, "{name}@example.com", :member))
}

fn get_mail_within(limit: Duration, names: [Str]) -> Bool {
  becomes_true(limit, () => names.all(name => not Relay.mails_to(name).is_empty()))
}

test "a code to join goes within a minute, behind eight that hang" {
  if not anyone_may_join { return }
  play_with_relay(() => {
    Relay.upset("hang", :recipient, :hangs)
    for i in 0..8 { ask_to_join("hang{i}") }
    wait(1s)
    ask_to_join("good")
    expect get_mail_within(1m, ["good"])
  })
}

test "an invitation and a link to reset a password do too, behind nine" {
  play_with_relay(() => {
    Relay.upset("hang", :recipient, :hangs)
    admin = signed_in("admin")
    for i in 0..9 { invite(admin, "hang{i}") }
    invite(admin, "good")
    anonymous().send(Server.reset.send_link("admin@example.com"))
    expect get_mail_within(1m, ["good", "admin"])
  })
}
