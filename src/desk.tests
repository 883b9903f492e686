import test_tabs { BrowserTab, css }
import server/scenarios { wait }
import ../share/verdicts { Verdict }
import ./account { joined }
import ./drafting { add_pick, desk_of, write_line }
import ./main { play }
import ./outcomes { record_outcome, undo_outcome }
import ./people
import ./publishing { prepare, published }
import ./threads { started }

with scenarios, test_tabs

// An editor's queries are run again every two seconds, and the page then ignores clicks on anything
// that has moved in the last second.
pub fn wait_for_desk() { wait(3.5s) }

pub fn write_by_form(tab: BrowserTab, title: Str, line: Str) {
  tab.type("Line for {title}", line)
  tab.click("Save story about {title}")
}

test "a follow-up arrives on an open desk, with what readers were told and what's new" {
  play(() => {
    (ann, ed) = (joined("ann"), people.editor("ed"))
    bridge = started(ann, "Bridge")
    record_outcome(ann, bridge, :partly_resolved, "One lane is open.")
    _ = published(ed, [bridge])
    _ = published(ed, [bridge])
    add_pick(ed, started(ann, "Pool"))
    tab = ed.open_tab("/desk")
    expect tab.is_visible("None. Readers are up to date on every story.")

    record_outcome(ann, bridge, :resolved, "Both are.")
    wait_for_desk()
    expect tab.texts(css(".follow-ups dt, .follow-ups dd"))
      == ["No. 2 said", "Bridge in No. 2.", "Resolved", "Both are. (ann, Mar 1)"]
    expect tab.is_visible("Take out Pool") and not tab.is_visible("Take out Bridge")
    write_by_form(tab, "Bridge", "It's open.")
    expect tab.is_visible("1 of 2 stories ready") and tab.is_visible("1 of 6 places taken")

    record_outcome(ann, bridge, :resolved, "So is the footpath.")
    wait_for_desk()
    expect tab.texts(css(".entry .status")) == ["Outcome changed", "Needs a line"]
    expect tab.is_visible("0 of 2 stories ready")
    tab.click("Save story about Bridge")
    expect tab.texts(css(".entry .status")) == ["Ready", "Needs a line"]
  })
}

test "a half-written line survives its pick becoming a follow-up" {
  play(() => {
    (ann, ed) = (joined("ann"), people.editor("ed"))
    bridge = started(ann, "Bridge")
    _ = published(ed, [bridge])
    add_pick(ed, bridge)
    tab = ed.open_tab("/desk")
    tab.type("Line for Bridge", "Still no")
    record_outcome(ann, bridge, :resolved)
    wait_for_desk()
    expect tab.texts(css(".follow-ups .source")) == ["Bridge"]
    expect tab.value("Line for Bridge") == "Still no" and tab.is_visible("8 / 300")
  })
}

test "an outcome that arrives while a line is being typed stops the first save" {
  play(() => {
    (ann, ed) = (joined("ann"), people.editor("ed"))
    bridge = started(ann, "Bridge")
    add_pick(ed, bridge)
    tab = ed.open_tab("/desk")
    tab.type("Line for Bridge", "No news yet.")
    record_outcome(ann, bridge, :resolved)
    wait_for_desk()
    tab.click("Save story about Bridge")
    expect tab.has_text(css(".entry"), "has changed since") and tab.is_visible("Needs a line")
    write_by_form(tab, "Bridge", "It's open.")
    expect tab.is_visible("Ready")
  })
}

const stale_warning = "This was written before the latest outcome. Check it, and save it again."

test "an editor is warned about a line that they typed before its pick became a follow-up" {
  play(() => {
    (ann, ed) = (joined("ann"), people.editor("ed"))
    bridge = started(ann, "Bridge")
    _ = published(ed, [bridge])
    add_pick(ed, bridge)
    tab = ed.open_tab("/desk")
    tab.type("Line for Bridge", "No news yet.")
    record_outcome(ann, bridge, :resolved)
    wait_for_desk()
    expect tab.value("Line for Bridge") == "No news yet." and tab.is_visible(stale_warning)
  })
}

type Place = new_pick | featured_pick | follow_up
type Arrival = before_typing | after_typing
type Break = stay | reload | read_the_thread | reopen

test "typing is kept through any break, with a warning just if an outcome came after it" {
  set_time_limit(2m)
  play(() => {
    (ann, ed) = (joined("ann"), people.editor("ed"))
    bridge = started(ann, "Bridge")
    place = each(Place.new_pick, :featured_pick, :follow_up)
    if place != :new_pick { _ = published(ed, [bridge]) }
    if place == :follow_up { record_outcome(ann, bridge, :fell_through) }
    add_pick(ed, bridge)
    has_line = each(false, true)
    if has_line { write_line(ed, bridge, "It's closed.") }

    var tab = ed.open_tab("/desk")
    if has_line { tab.click("Edit Bridge") }
    arrival = each(Arrival.before_typing, :after_typing)
    if arrival == :before_typing { record_outcome(ann, bridge, :resolved) }
    wait_for_desk()
    tab.type("Line for Bridge", "My words.")
    if arrival == :after_typing { record_outcome(ann, bridge, :resolved) }

    match each(Break.stay, :reload, :read_the_thread, :reopen) {
      :stay => {}
      :reload => tab.reload()
      :read_the_thread => {
        tab.click(css(".source"))
        tab.back()
      }
      :reopen => {
        tab.close()
        tab = ed.open_tab("/desk")
      }
    }

    // A line that was saved before the outcome gets the warning too, until it's saved again.
    wait_for_desk()
    expect tab.value("Line for Bridge") == "My words."
    expect tab.is_visible(stale_warning) == (arrival == :after_typing or has_line)

    // The first press may be stopped.
    tab.click("Save story about Bridge")
    if not tab.is_visible("Ready") { tab.click("Save story about Bridge") }
    tab.click("Edit Bridge")
    expect tab.value("Line for Bridge") == "My words."
    expect not tab.is_visible(stale_warning) and not tab.is_visible("Discard")
  })
}

const undone_warning =
  "An outcome has been undone since this was written. Check it, and save it again."

test "a line about a slip is held back once that's undone, even if another takes its place" {
  play(() => {
    (ann, ed) = (joined("ann"), people.editor("ed"))
    (bridge, place) = (started(ann, "Bridge"), each(Place.new_pick, :follow_up))
    if place == :follow_up { _ = published(ed, [bridge]) }
    for verdict in [Verdict.partly_resolved, :fell_through] { record_outcome(ann, bridge, verdict) }
    seen = prepare(ed, [bridge])
    undo_outcome(ann, bridge)
    (is_replaced, warning, obstacle) = each(
      (false, undone_warning, "“Bridge” has had an outcome undone since its line was saved."),
      (true, stale_warning, "“Bridge” has a newer outcome than its line."),
    )
    if is_replaced { record_outcome(ann, bridge, :resolved) }
    expect ed.send(Server.publishing.publish(seen)) fails e and e.message == obstacle

    tab = ed.open_tab("/desk")
    expect tab.is_visible("Outcome changed") and tab.is_visible(warning)
    tab.click("Save story about Bridge")
    expect tab.is_visible("Ready")
  })
}

test "typing about a slip is kept through an undo, with a warning" {
  play(() => {
    (ann, ed) = (joined("ann"), people.editor("ed"))
    bridge = started(ann, "Bridge")
    if each(false, true) { _ = published(ed, [bridge]) }
    add_pick(ed, bridge)
    record_outcome(ann, bridge, :fell_through)
    tab = ed.open_tab("/desk")
    tab.type("Line for Bridge", "It's off.")
    undo_outcome(ann, bridge)
    (is_replaced, warning) = each((false, undone_warning), (true, stale_warning))
    if is_replaced { record_outcome(ann, bridge, :resolved) }
    wait_for_desk()
    if each(false, true) { tab.reload() }
    expect tab.value("Line for Bridge") == "It's off." and tab.is_visible(warning)
  })
}

test "a follow-up that's undone holds nothing up, and its line isn't ready for the next outcome" {
  play(() => {
    (ann, ed) = (joined("ann"), people.editor("ed"))
    bridge = started(ann, "Bridge")
    _ = published(ed, [bridge])
    record_outcome(ann, bridge, :fell_through)
    _ = prepare(ed, [started(ann, "Pool")])
    tab = ed.open_tab("/desk")
    tab.click("Edit Bridge")
    tab.type("Line for Bridge", "It's off.")
    undo_outcome(ann, bridge)
    wait_for_desk()
    tab.click("Preview and publish")
    expect tab.is_visible("Publish No. 2") and tab.texts(css(".story h3")) == ["Pool"]

    record_outcome(ann, bridge, :resolved)
    wait_for_desk()
    expect tab.texts(css(".obstacles li"))
      == ["“Bridge” has unsaved changes.", "“Bridge” has a newer outcome than its line."]
  })
}

test "one editor's line doesn't overwrite another's until they say so" {
  play(() => {
    (ed, flo) = (people.editor("ed"), people.editor("flo"))
    bridge = started(ed, "Bridge")
    add_pick(ed, bridge)
    tab = ed.open_tab("/desk")
    tab.type("Line for Bridge", "Ed's line.")
    write_line(flo, bridge, "Flo's line.")
    wait_for_desk()
    tab.click("Save story about Bridge")
    expect desk_of(flo).picks[0].wording?.line == "Flo's line."
    tab.click("Keep mine")
    tab.click("Save story about Bridge")
    expect desk_of(flo).picks[0].wording?.line == "Ed's line."
  })
}

test "an editor moves a pick, and takes another out" {
  play(() => {
    ed = people.editor("ed")
    for title in ["A", "B", "C"] { add_pick(ed, started(ed, title)) }
    tab = ed.open_tab("/desk")
    tab.click("Move C")
    tab.press("arrowup")
    tab.press("enter")
    tab.click("Take out A")
    tab.reload()
    expect tab.texts(css(".picks .source")) == ["C", "B"]
  })
}

test "a member isn't offered the desk, and is told why if they go there" {
  play(() => {
    tab = joined("ann").open_tab("/desk")
    expect not tab.is_visible("Editor's desk")
      and tab.is_visible("You don't have permission to do that.")
  })
}

// ## Publishing

test "an editor writes an issue, previews it and publishes it once, whatever the network does" {
  play(() => {
    _ = started(joined("ann"), "Bridge")
    tab = people.editor("ed").open_tab("/")
    tab.click("Editor's desk")
    tab.click("Add Bridge")
    tab.click("Preview and publish")
    expect tab.texts(css(".obstacles li")) == ["“Bridge” needs a line.", "The issue needs a title."]

    tab.click("Back to the desk")
    tab.type("Title of the issue", "High water")
    tab.type("Introduction (optional)", "A wet week.")
    tab.click("Save title")
    tab.type("Headline for Bridge", "No way across")
    write_by_form(tab, "Bridge", "It's closed.")
    tab.click("Preview and publish")
    words = css(".issue h1, .introduction, .story h3, .story-line")
    expect tab.texts(words) == ["High water", "A wet week.", "No way across", "It's closed."]

    tab.click("Publish No. 1")
    tab.set_network(each(:ok, :lost_request(1), :lost_reply(1)))
    tab.click("Publish it")
    wait(45s)
    expect tab.address() == "/issues/1"
    expect tab.texts(words) == ["High water", "A wet week.", "No way across", "It's closed."]
  })
}

test "an outcome that overtakes the press of Publish stops the issue, and the editor is told why" {
  play(() => {
    (ann, ed) = (joined("ann"), people.editor("ed"))
    bridge = started(ann, "Bridge")
    _ = published(ed, [bridge])
    _ = prepare(ed, [started(ann, "Pool")])
    tab = ed.open_tab("/desk/preview")
    tab.click("Publish No. 2")
    tab.set_network(:late_request(1s))
    tab.click("Publish it")
    record_outcome(ann, bridge, :resolved)
    wait(6s)
    expect tab.texts(css(".obstacles li"))
      == ["“Bridge” has a new outcome, and needs its follow-up."]
    expect desk_of(ed).number == 2
  })
}

test "a line that changes while an editor is confirming stops the issue until they press again" {
  play(() => {
    (ed, flo) = (people.editor("ed"), people.editor("flo"))
    bridge = started(ed, "Bridge")
    _ = prepare(ed, [bridge])
    tab = ed.open_tab("/desk/preview")
    for button in ["Publish No. 1", "Cancel", "Publish No. 1"] { tab.click(button) }
    write_line(flo, bridge, "Flo's line.")
    if each(false, true) { wait_for_desk() }
    tab.click("Publish it")
    wait_for_desk()
    expect desk_of(ed).number == 1 and tab.screen().contains("changed")
    for button in ["Publish No. 1", "Publish it"] { tab.click(button) }
    expect tab.address() == "/issues/1"
  })
}
