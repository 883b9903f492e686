import tasks
import test_tabs { BrowserTab, css, open_tab }
import server/scenarios {
  Checkpoint, OutgoingCall, anonymous, becomes_true, checkpoint, kill, move_clock, set_peer, start,
  stored_rows, wait,
}
import ./account { joined }
import ./drafting { add_pick }
import ./mailbox { awaited_mails_to, code_in, link_in, mails_to }
import ./main { is_saved, play }
import ./people
import ./publishing { published }
import ./stopping
import ./threads { started }

with scenarios

fn address_of(name: Str) -> Email { Email.read("{name}@example.com") else panic("a bad address") }

pub fn ask_for(name: Str, topic: Topic = :every_issue) {
  anonymous().send(Server.subscribing.ask(topic, address_of(name)))
}

// Asks, and returns the mail that comes.
pub fn asked(name: Str, topic: Topic = :every_issue) -> OutgoingCall {
  since = checkpoint()
  ask_for(name, topic)
  copy awaited_mails_to(name, since)[0]
}

pub fn press_confirm(mail: OutgoingCall) {
  anonymous().send(Server.subscribing.confirm(code_in(mail)))
}

// Returns the mail that they confirmed by.
pub fn subscribed(name: Str, topic: Topic = :every_issue) -> ignorable OutgoingCall {
  mail = asked(name, topic)
  press_confirm(mail)
  mail
}

const link_is_dead = "This link has expired, or has already been used."

test "a link works once, and not when it's 24 hours old" {
  play(() => {
    (first, second) = (asked("kim"), asked("kim"))
    wait(24h - 1m)
    expect anonymous().send(Server.subscribing.offer(code_in(first)))?.topic == :every_issue
    press_confirm(first)
    expect press_confirm(first) fails e and e.message == link_is_dead
    expect anonymous().send(Server.subscribing.offer(code_in(first))) is none

    wait(1m)
    expect anonymous().send(Server.subscribing.offer(code_in(second))) is none
    expect press_confirm(second) fails e and e.message == link_is_dead
  })
}

test "a link that's pressed twice at once works once" {
  play(() => {
    press = Server.subscribing.confirm(code_in(asked("kim")))
    replies = simulate(only: [], () => tasks.map_index(2, _ => anonymous().post_call(press)))
    expect replies.map(it => it.status()).sorted() == [200, 404]
  })
}

test "four requests get the same answer and three mails, whatever the capitals or restarts" {
  play(() => {
    since = checkpoint()
    for name in ["kim", "KIM", "Kim", "kim"] {
      ask_for(name)
      wait(10m)
      kill()
      start([])
    }

    expect mails_to("kim", since).size == 3
    press_confirm(mails_to("kim", since)[0])
    wait(23h)
    ask_for("kim")
    wait(25m)
    expect mails_to("kim", since).size == 3

    _ = tasks.map_index(3, _ => ask_for("kim"))  // Only the first of the three no longer counts.
    wait(1m)
    expect mails_to("kim", since).size == 4
  })
}

test "links that were sent late count from then, and an expired one isn't sent" {
  play(() => {
    since = checkpoint()
    set_peer("smtp", :down)
    ask_for("lee")
    wait(2h)
    for _ in 0..3 { ask_for("kim") }
    wait(23h)
    set_peer("smtp", :ok)
    wait(2h)
    ask_for("kim")
    wait(1m)
    expect (mails_to("kim", since).size, mails_to("lee", since).size) == (3, 0)

    wait(22h + 59m)  // That makes two days since the three requests.
    expect not is_saved("kim@")
  })
}

test "the answer is the same for a new address, a subscriber's, a member's and one at its limit" {
  play(() => {
    _ = joined("ann")
    subscribed("kim")
    for _ in 0..3 { ask_for("lee") }
    answers = ["new", "kim", "ann", "lee"].map(name => {
      reply = anonymous().post_call(Server.subscribing.ask(:every_issue, address_of(name)))
      (reply.status(), reply.body)
    })

    expect answers[0].0 == 200 and answers.all(it => it == answers[0])
  })
}

test "a thread that's only in the draft is refused like a made-up one" {
  play(() => {
    ed = people.editor("ed")
    (bridge, pool) = (started(ed, "Bridge"), started(ed, "Pool"))
    _ = published(ed, [bridge])
    add_pick(ed, pool)
    answers = [pool, "made-up"].map(id => {
      reply = anonymous().post_call(Server.subscribing.ask(:story(id), address_of("kim")))
      (reply.status(), reply.body)
    })

    expect answers[0].0 == 404 and answers[0] == answers[1] and not is_saved("kim@")
    expect asked("kim", :story(bridge)).body.contains("follow-ups of “Bridge”")
  })
}

test "the form refuses while 1,000 requests wait, until one is confirmed or expires" {
  set_time_limit(5m)
  play(() => {
    ed = people.editor("ed")
    (bridge, subscriber) = (started(ed, "Bridge"), subscribed("sam"))
    _ = asked("oldest")
    wait(1h)
    newer = asked("newer")
    for i in 0..998 { ask_for("reader{i}") }
    try_later = "Too many requests are waiting to be confirmed. Please try again later."
    expect ask_for("kim") fails e and e.message == try_later

    since = checkpoint()
    _ = published(ed, [bridge])
    expect becomes_true(20s, () => mails_to("sam", since).size == 1)
    anonymous().send(Server.stopping.everything(code_in(subscriber, "/stop")))
    expect ask_for("kim") fails e and e.message == try_later

    press_confirm(newer)
    ask_for("kim")
    expect ask_for("lee") fails e and e.message == try_later

    move_clock(23h)
    ask_for("lee")
    expect ask_for("max") fails e and e.message == try_later
  })
}

test "the form says so if mail isn't set up" {
  play(() => {
    kill()
    start(["MAIL_FROM="])
    expect ask_for("kim") fails e and e.message == "This site can't send email yet."
  })
}

test "an address that's never confirmed is forgotten, and a subscriber's is kept" {
  play(() => {
    _ = (asked("kim"), subscribed("lee"))
    expect is_saved("kim@")
    wait(24h + 1m)
    expect not is_saved("kim@") and is_saved("lee@")
  })
}

// Returns the link that comes.
fn ask_by_form(tab: BrowserTab, name: Str) -> Text {
  since = checkpoint()
  tab.type("Your email", "{name}@example.com")
  tab.click("Send me a link")
  expect tab.has_text(css(".subscribe"), "Check your email for a link")
  link_in(awaited_mails_to(name, since)[0], "/confirm")
}

test "a visitor asks on each page, and opening the link saves nothing until they press Confirm"
    with test_tabs {
  play(() => {
    ed = people.editor("ed")
    bridge = started(ed, "Bridge")
    _ = published(ed, [bridge])
    (path, what) = each(
      ("/", "every issue"),
      ("/issues/1", "every issue"),
      ("/stories/{bridge}", "the follow-ups of “Bridge”"),
    )

    tab = open_tab(path)
    link = ask_by_form(tab, "Kim")
    wait(1s)
    before = stored_rows()
    tab.visit(link)
    expect tab.is_visible("Press Confirm to get {what} by email.") and stored_rows() == before

    tab.click("Confirm")
    expect tab.is_visible("From the next issue on, you'll get {what} by email.")
    tab.reload()
    expect tab.is_visible("This link no longer works")
  })
}

test "an expired link's page offers to ask again for the same story" with test_tabs {
  play(() => {
    ed = people.editor("ed")
    bridge = started(ed, "Bridge")
    _ = published(ed, [bridge])
    link = link_in(asked("kim", :story(bridge)), "/confirm")
    wait(24h)
    tab = open_tab(link)
    expect tab.is_visible("This link no longer works") and not tab.is_visible("Confirm")
    tab.visit(ask_by_form(tab, "kim"))
    expect tab.is_visible("Press Confirm to get the follow-ups of “Bridge” by email.")
  })
}

test "the form shows why it's refused, and keeps the address" with test_tabs {
  play(() => {
    kill()
    start(["MAIL_FROM="])
    tab = open_tab("/")
    tab.type("Your email", "kim@example.com")
    tab.click("Send me a link")
    expect tab.is_visible("This site can't send email yet.")
    expect tab.value("Your email") == "kim@example.com"
  })
}
