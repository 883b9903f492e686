import test_tabs { css }
import server/scenarios { TestClient, wait }
import ./account { joined }
import ./main { play }
import ./outcomes
import ./people { editor }
import ./publishing { published }
import ./threads { started }

with scenarios

// Records an outcome from a screen that's up to date.
pub fn record_outcome(starter: TestClient, id: Str, verdict: Verdict, note: Note = "So it went.") {
  starter.send(Server.outcomes.record(id, steps_seen(starter, id), verdict, note))
}

// What a screen that's opened now would send with an outcome or an undo.
pub fn steps_seen(member: TestClient, id: Str) -> Seen<Int> {
  Seen.of(member.send(Server.threads.one(id)).outcome_steps)
}

pub fn undo_outcome(starter: TestClient, id: Str) {
  starter.send(Server.outcomes.undo(id, steps_seen(starter, id)))
}

test "a starter records an outcome and changes it, and the newest is shown first" with test_tabs {
  play(() => {
    ann = joined("ann")
    bridge = started(ann, "The bridge")
    wait(24h)
    tab = ann.open_tab("/threads/{bridge}")
    tab.click("Record the outcome")
    expect not tab.is_visible("Open")
    tab.click("Resolved")
    tab.type("What happened?", "It's mended.")
    tab.click("Record it")

    tab.click("Record a change")
    tab.click("Fell through")
    tab.type("What happened?", "So did the deck.")
    tab.click("Record it")
    expect tab.texts(css(".outcome .verdict, .outcome .typed"))
      == ["Fell through", "So did the deck.", "Resolved", "It's mended."]
    expect tab.texts(css(".outcome small")) == ["Mar 2, 2027, 9:00 AM", "Mar 2, 2027, 9:00 AM"]
  })
}

test "the forum sorts threads into open and settled by their latest outcome" with test_tabs {
  play(() => {
    ann = joined("ann")
    (bridge, pool, _) = (started(ann, "Bridge"), started(ann, "Pool"), started(ann, "Fair"))
    record_outcome(ann, bridge, :partly_resolved)
    record_outcome(ann, pool, :resolved)
    record_outcome(ann, pool, :open)

    tab = ann.open_tab("/forum")
    expect tab.texts(css(".verdict")) == ["Open", "Partly resolved", "Open"]
    tab.click("Still open")
    expect tab.texts(css(".thread-title")) == ["Pool", "Fair"]
    tab.click("Settled")
    expect tab.texts(css(".thread-title")) == ["Bridge"]
  })
}

test "nobody else records a thread's outcome, not even an editor" with test_tabs {
  play(() => {
    bridge = started(joined("ann"), "The bridge")
    for other in [joined("bo"), editor("ed")] {
      expect not other.open_tab("/threads/{bridge}").is_visible("Record the outcome")
      expect record_outcome(other, bridge, :resolved) fails e
        and e.message == "Only the person who started this thread can do that."
    }
  })
}

test "an outcome that changes nothing is refused, and so is one that arrives late" {
  play(() => {
    ann = joined("ann")
    bridge = started(ann, "The bridge")
    expect record_outcome(ann, bridge, :open) fails e
      and e.message == "This thread is already open."
    record_outcome(ann, bridge, :resolved, "Mended.")
    expect record_outcome(ann, bridge, :resolved, " Mended.\n") fails e
      and e.message == "That's already this thread's outcome."
    expect ann.send(Server.outcomes.record(bridge, Seen.of(0), :fell_through, "No money.")) fails e
      and e.code == "changed_elsewhere"

    record_outcome(ann, bridge, :resolved, "Replaced.")
    record_outcome(ann, bridge, :partly_resolved, "Replaced.")
  })
}

test "the same words aren't a change, however their spaces and accents were typed" {
  play(() => {
    ann = joined("ann")
    cafe = started(ann, "The café")
    record_outcome(ann, cafe, :resolved, "The café is open.")
    same = each("The cafe\u{301} is open.", "The café\u{a0}is open.", "The  café\nis open.")
    expect record_outcome(ann, cafe, :resolved, same) fails e
      and e.message == "That's already this thread's outcome."
    record_outcome(ann, cafe, :resolved, each("The cafe is open.", "The Café is open."))
  })
}

test "a featured thread's starter is reminded, and sees when the digest owes a mention"
    with test_tabs {
  play(() => {
    (ann, ed) = (joined("ann"), editor("ed"))
    (bridge, _, pool) = (started(ann, "Bridge"), started(ann, "Fair"), started(ed, "Pool"))
    _ = published(ed, [bridge, pool])
    tab = ann.open_tab("/forum")
    expect tab.texts(css(".reminder a")) == ["Bridge"]
    expect tab.texts(css("li small")).map(it => it.ends_with("In the digest"))
      == [true, false, true]

    record_outcome(ann, bridge, :resolved)
    tab.reload()
    expect not tab.is_visible("Readers are waiting to hear")
    tab.click("Bridge")
    expect tab.texts(css(".in-digest p")) == [
      "“Bridge in No. 1.”",
      "The outcome has changed since, so the next issue has to report it.",
    ]

    _ = published(ed)
    tab.reload()
    expect tab.texts(css(".in-digest p"))
      == ["“Bridge in No. 2.”", "If the outcome changes, the next issue will report it."]
    expect not ed.open_tab("/threads/{bridge}").is_visible("Delete thread")
  })
}

test "an outcome can change ten times in a day, and again the next" {
  play(() => {
    ann = joined("ann")
    bridge = started(ann, "The bridge")
    for number in 1..=10 { record_outcome(ann, bridge, :resolved, "Take {number}.") }
    wait(23h)
    expect record_outcome(ann, bridge, :open) fails e and e.message.ends_with("Try again tomorrow.")
    wait(1h)
    record_outcome(ann, bridge, :open)
  })
}

test "a stray click beside a dialog doesn't lose a starter's note or new title" with test_tabs {
  play(() => {
    ann = joined("ann")
    tab = ann.open_tab("/threads/{started(ann, "The bridge")}")
    (button, field) = each(("Record the outcome", "What happened?"), ("Rename", "Title"))
    tab.click(button)
    tab.type(field, "A long story.")
    tab.point_at(css("dialog"), -20.0, -20.0)
    tab.pointer_down()
    tab.pointer_up()
    expect tab.is_visible(field) and tab.value(field) == "A long story."

    tab.press("escape")
    expect not tab.is_visible(field)
  })
}
