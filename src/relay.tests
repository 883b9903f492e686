// A mail relay that can refuse in any words, or hang, at any stage and for just some addresses. A
// scene's own relay can only refuse with a code. This one passes what it accepts on to that one, so
// mailbox.tests reads the mail of both.
import net
import streams
import tasks
import server/scenarios { Behavior, PeerResponse, mail_relay_address, set_peer_behavior }
import ./main { settings_with }

// Has the scene's own relay give this response to one address. That's for a test that uses `play`.
pub fn answer_for(name: Str, response: PeerResponse) {
  set_peer_behavior("smtp", Behavior { response, path: "{name}@example.com" })
}

pub type Stage = sender | recipient | data | message
pub type Answer = says(Text) | hangs | accepts_after(Duration)

// The relay hasn't heard the recipient when it answers the sender, so only a `prefix` of "" applies
// there.
data Trouble { prefix: Text, stage: Stage, answer: Answer }

pub type Script { troubles: List<Trouble> = [], pipelines: Bool = false }

pub shared port Relay = Script { upset, mend, offer_pipelining, features, answer }

pub fn Script.upset(edit self, prefix: Str, stage: Stage, answer: Answer) {
  @troubles.push(Trouble { prefix, stage, answer })
}

pub fn Script.mend(edit self) { @troubles.clear() }

// The server then sends the sender, the recipient and DATA together, and each gets a reply.
pub fn Script.offer_pipelining(edit self) { @pipelines = true }

pub fn Script.features(self) -> Text {
  if @pipelines { "250-hello\r\n250-PIPELINING\r\n250 ENHANCEDSTATUSCODES" } else { "250 hello" }
}

pub fn Script.answer(self, to: Str, stage: Stage) -> Answer? {
  copy @troubles.last_where(it => it.stage == stage and to.starts_with(it.prefix))?.answer
}

pub fn new_script() -> Script { Script {} }

// Like `play`. Its test says `with Relay = relay.new_script()`.
pub fn play_with_relay(scene: fn()) {
  (settings, onward) = (settings_with(relay: "127.0.0.1:2525"), mail_relay_address("smtp"))
  scenarios.run(main.main, settings: settings, beside: () => serve(onward), scene)
}

fn serve(onward: Str) {
  listener = net.listen("127.0.0.1", 2525) catch _ { panic("the port is free") }
  tasks.workers(
    () => listener.next_client(),
    client => {
      _ = converse(client, onward) catch _ {}  // The server may hang up at any time.
    },
  )
}

fn converse(client: net.Conn, onward: Str) {
  var lines = streams.LineReader.new(1_000), to = "", may_go_on = false
  client.add("220 ready\r\n")
  while client.next_line(edit lines) {
    line = lines.line().utf8_lossy()
    if line.starts_with("QUIT") { return }
    if line.starts_with("EHLO") {
      client.add("{Relay.features()}\r\n")
    } else if line.starts_with("MAIL") {
      may_go_on = reply(client, "", :sender, "250 ok")
    } else if not may_go_on {
      client.add("554 5.5.1 That can't follow a refusal\r\n")
    } else if line.starts_with("RCPT") {
      to = (line.cut('<').1 else "").cut('>').0
      may_go_on = reply(client, to, :recipient, "250 ok")
    } else if line.starts_with("DATA") {
      if not reply(client, to, :data, "354 go on") { continue }
      var text = ""
      while client.next_line(edit lines) and lines.line() != "." {
        text.add("{lines.line().utf8_lossy()}\r\n")
      }

      if reply(client, to, :message, "250 ok") {
        pass_on(onward, to, text) catch e { panic("the scene's relay takes every mail: {e}") }
      }
    } else {
      client.add("250 ok\r\n")
    }
  }
}

// Returns whether it gave the `usual` reply.
fn reply(client: net.Conn, to: Str, stage: Stage, usual: Str) -> Bool {
  match Relay.answer(to, stage) else :accepts_after(0s) {
    :says(words) => client.add("{words}\r\n")
    :hangs => _ = Net.wait_for_close(client)
    :accepts_after(delay) => {
      _ = tasks.sleep(delay)
      client.add("{usual}\r\n")
      return true
    }
  }

  false
}

fn pass_on(onward: Str, to: Str, text: Str) {
  port = net.Port.of(onward.cut(':').1?.to_int() else 0) else panic("an address has a port")
  next = net.connect("127.0.0.1", port)
  var replies = streams.LineReader.new(1_000)
  for line in ["HELO relay", "MAIL FROM:<app@example.com>", "RCPT TO:<{to}>", "DATA", "{text}."] {
    _ = next.next_line(edit replies)
    next.add("{line}\r\n")
  }

  _ = next.next_line(edit replies)
}
