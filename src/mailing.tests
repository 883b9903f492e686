import calls { Edit }
import tasks
import server/scenarios {
  Checkpoint, OutgoingCall, TestClient, anonymous, becomes_true, checkpoint, wait,
}
import ./account { joined }
import ./drafting { add_pick, give_title, write_line }
import ./mailbox { code_in, headlines_in, mails_to, only_mail_to }
import ./main { play }
import ./outcomes { record_outcome }
import ./people
import ./publishing { prepare, published }
import ./subscribing { asked, press_confirm, subscribed }
import ./threads { started }

with scenarios

// Returns an editor and a thread, once these readers take every issue.
pub fn digest_read_by(names: [Str]) -> (TestClient, Text) {
  ed = people.editor("ed")
  for name in names { subscribed(name) }
  wait(1s)
  (ed, started(ed, "Bridge"))
}

pub data Town { ann: TestClient, ed: TestClient, bridge: Text, pool: Text, skip: Text }

// No. 1 has Bridge, Pool and Skip. Reader a takes every issue and follows Bridge, b follows Bridge
// and Pool, and c follows Skip.
pub fn town_with_readers() -> Town {
  (ann, ed) = (joined("ann"), people.editor("ed"))
  (bridge, pool, skip) = (started(ann, "Bridge"), started(ann, "Pool"), started(ann, "Skip"))
  _ = published(ed, [bridge, pool, skip])
  subscribed("a")
  for (name, id) in [("a", bridge), ("b", bridge), ("b", pool), ("c", skip)] {
    subscribed(name, :story(id))
  }

  Town { ann, ed, bridge, pool, skip }
}

// No. 2 will follow up Bridge and Pool, and have Skip again and Lights for the first time.
pub fn Town.make_news(self) {
  record_outcome(@ann, @bridge, :partly_resolved)
  record_outcome(@ann, @bridge, :resolved)
  record_outcome(@ann, @pool, :fell_through)
  for id in [@skip, started(@ann, "Lights")] { add_pick(@ed, id) }
}

test "a reader gets each issue that comes out after they confirm, once and in full" {
  play(() => {
    ed = people.editor("ed")
    (bridge, pool) = (started(ed, "Bridge"), started(ed, "Pool"))
    _ = published(ed, [bridge])
    request = asked("kim")
    _ = anonymous().send(Server.subscribing.offer(code_in(request)))
    before = checkpoint()
    _ = published(ed, [bridge])
    press_confirm(request)
    wait(1m)
    expect before.outgoing_calls("MAIL").is_empty()

    subscribed("KIM")
    record_outcome(ed, pool, :partly_resolved)
    record_outcome(ed, pool, :fell_through)
    wait(38h + 50m)  // It's nearly midnight in UTC.
    record_outcome(ed, bridge, :resolved)
    wait(20m)
    since = checkpoint()
    give_title(ed, "High water", "A wet week.")
    _ = published(ed, [pool])
    mail = only_mail_to("kim", since)
    expect since.outgoing_calls("MAIL").size == 1 and mail.header("subject") == "No. 3: High water"
    expect mail.body.replace("\r\n", "\n").starts_with("""
      No. 3: High water
      Wednesday, March 3, 2027

      A wet week.

      Edited by ed

      == How it turned out ==

      Bridge
      Bridge in No. 3.
      Was open in No. 2 → Resolved, Mar 2
      https://app.example/stories/{bridge}

      == From the forum ==

      Pool
      Pool in No. 3.
      Fell through
      https://app.example/stories/{pool}

      Read this issue on the site:
      https://app.example/issues/3
      """)
  })
}

test "a follower gets only the follow-ups of their stories, even after one is resolved" {
  play(() => {
    town = town_with_readers()
    town.make_news()
    second = checkpoint()
    give_title(town.ed, "News 2", "A wet week.")
    _ = published(town.ed)
    (whole, part) = (only_mail_to("a", second), only_mail_to("b", second))
    expect headlines_in(whole) == ["Bridge", "Pool", "Skip", "Lights"]
    expect whole.body.lines().has("Open · No change since No. 1")
    expect headlines_in(part) == ["Bridge", "Pool"] and part.header("subject") == "No. 2: News 2"
    expect part.body.lines().has("Was open in No. 1 → Partly resolved, Mar 1 → Resolved, Mar 1")
    expect part.body.lines().has("https://app.example/issues/2")
    expect not part.contains("A wet week.") and not part.contains("Edited by")
    expect second.outgoing_calls("MAIL").size == 2

    record_outcome(town.ann, town.bridge, :open)
    third = checkpoint()
    _ = published(town.ed)
    expect only_mail_to("b", third).body.lines().has("Was resolved in No. 2 → Open, Mar 1")
  })
}

test "an editor's words are sent just as they are, and can't add a header" {
  play(() => {
    ed = people.editor("ed")
    bridge = started(ed, "Bridge")
    subscribed("kim")
    add_pick(ed, bridge)
    give_title(ed, "High water{each("\n", "\r\n", "\r", "\u{2028}")}Bcc: x@example.com")
    write_line(ed, bridge, "<b>Café</b> & more\n.\nand\0\ron")
    since = checkpoint()
    _ = published(ed)
    mail = only_mail_to("kim", since)
    expect mail.header("subject") == "No. 1: High water Bcc: x@example.com"
    expect mail.body.lines().has("<b>Café</b> & more") and mail.body.lines().has(".")
    expect since.outgoing_calls("MAIL").size == 1
  })
}

test "someone who confirms after the preview gets the issue, and a refused one isn't mailed" {
  play(() => {
    ed = people.editor("ed")
    bridge = started(ed, "Bridge")
    first = prepare(ed, [bridge])
    subscribed("kim")
    since = checkpoint()
    ed.send(Server.publishing.publish(first))
    _ = only_mail_to("kim", since)

    second = prepare(ed, [started(ed, "Pool")])
    record_outcome(ed, bridge, :resolved)
    expect ed.send(Server.publishing.publish(second)) fails e
      and e.message == "“Bridge” has a new outcome, and needs its follow-up."
    _ = only_mail_to("kim", since)
  })
}

test "if two editors publish while someone confirms, each reader gets one mail at most" {
  set_time_limit(2m)
  play(() => {
    editors = [people.editor("ed"), people.editor("flo")]
    bridge = started(editors[0], "Bridge")
    subscribed("kim")
    confirming = Server.subscribing.confirm(code_in(asked("lee")))
    presses = editors.map(ed => Server.publishing.publish(prepare(ed, [bridge])))
    (since, first) = (checkpoint(), each(0..3))
    replies = simulate(only: [], () => tasks.map_index(3, i => {
      wait(1ms * ((i + 3 - first) % 3))
      if i < 2 { editors[i].post_call(presses[i]) } else { anonymous().post_call(confirming) }
    }))

    expect replies[..2].count(it => it.status() == 200) == 1 and replies[2].status() == 200
    _ = only_mail_to("kim", since)
    expect mails_to("lee", since).size <= 1
  })
}
