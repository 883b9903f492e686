// Undoing an outcome, as its starter sees it.
import test_tabs { BrowserTab, css }
import server/scenarios { TestClient, checkpoint, wait }
import ./account { joined, signed_in }
import ./drafting { desk_of }
import ./mailbox { mails_to }
import ./main { play }
import ./outcomes { record_outcome, undo_outcome }
import ./people { editor }
import ./publishing { published, summary }
import ./subscribing { subscribed }
import ./threads { started }
import ./undoing { not_seen, notes_of, reported, too_late }

with scenarios, test_tabs

fn timeline(tab: BrowserTab) -> List<Text> {
  tab.texts(css(".outcome .verdict, .outcome small, .outcome .typed"))
}

test "a slip that's undone leaves the thread open, the desk clear and its follower unmailed" {
  play(() => {
    (ann, ed) = (joined("ann"), editor("ed"))
    (bridge, pool) = (started(ann, "Bridge"), started(ann, "Pool"))
    _ = published(ed, [bridge])
    subscribed("fan", :story(bridge))
    since = checkpoint()
    record_outcome(ann, bridge, :fell_through, "No money.")
    wait(10m)

    tab = ann.open_tab("/threads/{bridge}")
    tab.click("Undo")
    expect tab.is_visible("Fell through: “No money.” will be removed from this thread.")
    tab.click("Cancel")
    expect notes_of(ann, bridge) == ["No money."]
    expect desk_of(ed).follow_ups.map(it => it.title) == ["Bridge"]

    for button in ["Undo", "Undo it"] { tab.click(button) }
    expect tab.is_visible("No outcome yet. When there is one, it's yours to record.")
    expect tab.is_visible("If the outcome changes, the next issue will report it.")
    tab.click("Forum")
    expect tab.texts(css(".reminder a")) == ["Bridge"]
    tab.click("Still open")
    expect tab.texts(css(".thread-title")) == ["Bridge", "Pool"]
    expect ed.open_tab("/desk").is_visible("None. Readers are up to date on every story.")

    expect summary(published(ed, [pool])) == ["Pool"]
    wait(1m)
    expect mails_to("fan", since).is_empty()
  })
}

test "an undo leaves the outcome before it as it was, and that's all that readers are told" {
  play(() => {
    (ann, ed) = (joined("ann"), editor("ed"))
    bridge = started(ann, "Bridge")
    _ = published(ed, [bridge])
    record_outcome(ann, bridge, :partly_resolved, "One lane.")
    wait(24h)
    record_outcome(ann, bridge, :resolved, "Both lanes.")
    wait(1m)

    tab = ann.open_tab("/threads/{bridge}")
    expect tab.count(css(".outcome li button")) == 1
    for button in ["Undo", "Undo it"] { tab.click(button) }
    expect timeline(tab) == ["Partly resolved", "Mar 1, 2027, 9:00 AM", "One lane."]
    expect not tab.is_visible("Undo")

    _ = published(ed)
    tab.visit("/issues/2")
    expect tab.texts(css(".standing a, .standing .verdict, .standing time"))
      == ["Was open in No. 1", "Partly resolved", "Mar 1"]
  })
}

test "a starter undoes two outcomes in turn, and records one again, whatever the network does" {
  play(() => {
    ann = joined("ann")
    bridge = started(ann, "Bridge")
    for note in ["One lane.", "Both lanes."] { record_outcome(ann, bridge, :resolved, note) }
    tab = ann.open_tab("/threads/{bridge}")
    tab.click("Undo")
    tab.set_network(each(:ok, :lost_request(1), :lost_reply(1)))
    tab.click("Undo it")
    wait(45s)
    expect tab.texts(css(".outcome .typed")) == ["One lane."]

    for button in ["Undo", "Undo it", "Record the outcome", "Resolved"] { tab.click(button) }
    tab.type("What happened?", "One lane.")
    tab.click("Record it")
    expect tab.texts(css(".outcome .typed")) == ["One lane."] and tab.is_visible("Undo")
  })
}

test "only the starter is offered Undo, and only until the hour is up" {
  play(() => {
    ann = joined("ann")
    bridge = started(ann, "Bridge")
    record_outcome(ann, bridge, :resolved)
    wait(5m)
    for other in [joined("bo"), editor("ed"), signed_in("admin")] {
      theirs = other.open_tab("/threads/{bridge}")
      expect theirs.is_visible("So it went.") and not theirs.is_visible("Undo")
      expect not other.send(Server.outcomes.may_undo(bridge))
      theirs.close()
    }

    wait(54m)
    tab = ann.open_tab("/threads/{bridge}")
    expect tab.is_visible("Undo")
    wait(1m + 3s)
    expect not tab.is_visible("Undo")
  })
}

// Opens the question about the later of two outcomes, which are a minute short of their hour.
fn asked_to_confirm(ann: TestClient, id: Str) -> BrowserTab {
  for note in ["One lane.", "Both lanes."] { record_outcome(ann, id, :resolved, note) }
  wait(59m)
  tab = ann.open_tab("/threads/{id}")
  tab.click("Undo")
  tab
}

test "a starter is told why if the hour ends, or an issue comes out, while they're confirming" {
  play(() => {
    ann = joined("ann")
    bridge = started(ann, "Bridge")
    (tab, reason) = (asked_to_confirm(ann, bridge), each(too_late, reported))
    if reason == too_late { wait(1m) } else { _ = published(editor("ed"), [bridge]) }
    wait(each(0s, 5s))
    tab.click("Undo it")
    expect tab.is_visible(reason) and not tab.is_visible("Undo")
    expect notes_of(ann, bridge) == ["One lane.", "Both lanes."]
  })
}

test "the question closes if its outcome is undone in another tab" {
  play(() => {
    ann = joined("ann")
    bridge = started(ann, "Bridge")
    tab = asked_to_confirm(ann, bridge)
    undo_outcome(ann, bridge)
    wait(5s)
    expect tab.is_visible("This page changed before you could answer “Undo this outcome?”")
    expect not tab.is_visible("Undo it") and notes_of(ann, bridge) == ["One lane."]
  })
}

test "an undo that's overtaken by another tab's takes nothing, and its starter is told" {
  play(() => {
    ann = joined("ann")
    bridge = started(ann, "Bridge")
    tab = asked_to_confirm(ann, bridge)
    tab.set_network(:late_request(1s))
    tab.click("Undo it")
    undo_outcome(ann, bridge)
    if each(false, true) { record_outcome(ann, bridge, :resolved, "Both lanes.") }
    left = notes_of(ann, bridge)
    wait(6s)
    expect tab.is_visible(not_seen) and notes_of(ann, bridge) == left
  })
}
