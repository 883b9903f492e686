// Reading the mail that has arrived in a scene, whichever relay took it. Everyone has an address at
// example.com, and is known by what comes before it.
import server/scenarios { Checkpoint, OutgoingCall, becomes_true, wait }

// Oldest first. With no `since`, that's all of the scene's.
pub fn mails_to(name: Str, since: Checkpoint = Checkpoint {}) -> List<OutgoingCall> {
  since.outgoing_calls("MAIL {name.lower_ascii()}@example.com")
}

// The same, once there's at least one.
pub fn awaited_mails_to(name: Str, since: Checkpoint = Checkpoint {}) -> List<OutgoingCall> {
  expect becomes_true(20s, () => not mails_to(name, since).is_empty())
  mails_to(name, since)
}

// Waits for the mail to stop, and returns the only one that they got.
pub fn only_mail_to(name: Str, since: Checkpoint) -> OutgoingCall {
  wait(20s)
  mails = mails_to(name, since)
  expect mails.size == 1
  copy mails[0]
}

pub fn copies_of(number: Int, name: Str) -> Int {
  mails_to(name).count(it => it.header("subject").starts_with("No. {number}:"))
}

// Returns the code in the newest account mail to them, which starts with that or with a link that
// ends in it.
pub fn mailed_code(name: Str, since: Checkpoint) -> Text {
  line = copy awaited_mails_to(name, since).reversed()[0].body.lines()[0]
  Text(line.cut('#').1 else line)
}

// Returns the address on the site of a mail's first link that has `start`.
pub fn link_in(mail: OutgoingCall, start: Str) -> Text {
  (_, some(rest)) = mail.body.cut_text("https://app.example{start}") else panic("no such link")
  "{start}{rest.lines()[0]}"
}

pub fn code_in(mail: OutgoingCall, start: Str = "/confirm") -> Text {
  Text(link_in(mail, start).cut('#').1 else panic("the link has no code"))
}

pub fn stop_code_in(mail: OutgoingCall) -> Text { code_in(mail, "/stop") }

// A story's headline is three lines above its link.
pub fn headlines_in(mail: OutgoingCall) -> List<Text> {
  lines = mail.body.lines()
  var found = List<Text>()
  for i, line in lines {
    if line.starts_with("https://app.example/stories/") { found.push(lines[i - 3]) }
  }

  found
}
