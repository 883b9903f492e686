// Typing at the desk that hasn't been saved.
import test_tabs { BrowserTab, css }
import server/scenarios { TestClient, wait }
import ./desk { wait_for_desk }
import ./drafting { add_pick, give_title, write_line }
import ./main { play }
import ./outcomes { record_outcome }
import ./people { editor }
import ./publishing { prepare }
import ./threads { started }

with scenarios, test_tabs

// Makes an issue that's ready to publish, about the bridge and the pool. Returns the bridge's id.
fn ready_issue(ed: TestClient) -> Text {
  (bridge, pool) = (started(ed, "Bridge"), started(ed, "Pool"))
  for id in [bridge, pool] { add_pick(ed, id) }
  write_line(ed, bridge, "It reopens on Monday.")
  write_line(ed, pool, "It's cold.")
  give_title(ed, "High water", "A wet week.")
  bridge
}

test "an issue can't be published while a correction to it is unsaved" {
  play(() => {
    ed = editor("ed")
    _ = ready_issue(ed)
    tab = ed.open_tab("/desk")
    tab.click("Edit Bridge")
    tab.type("Line for Bridge", "It reopens on Friday.")
    tab.click("Preview and publish")
    expect not tab.is_visible("Publish No. 1")
  })
}

const unsaved_heading = "The issue's title or introduction has unsaved changes."
const unsaved_bridge = "“Bridge” has unsaved changes."

table Part     | opener: Str   | field: Str                | saver: Str                | warning: Str {
  title        | "Edit title"  | "Title of the issue"      | "Save title"              | unsaved_heading
  introduction | "Edit title"  | "Introduction (optional)" | "Save title"              | unsaved_heading
  headline     | "Edit Bridge" | "Headline for Bridge"     | "Save story about Bridge" | unsaved_bridge
  line         | "Edit Bridge" | "Line for Bridge"         | "Save story about Bridge" | unsaved_bridge
}

fn retype(tab: BrowserTab, part: Part, text: Str = "Friday") {
  tab.click(part.opener)
  tab.type(part.field, text)
}

fn obstacles(tab: BrowserTab) -> List<Text> { tab.texts(css(".obstacles li")) }

type Route = link | link_and_reload | address | by_the_forum | reopened

test "whatever is retyped holds the issue up until it's saved or discarded, by any way to the preview" {
  set_time_limit(5m)
  play(() => {
    (ed, part) = (editor("ed"), Part.all[each(0..Part.all.size)])
    _ = ready_issue(ed)
    var tab = ed.open_tab("/desk")
    retype(tab, part)
    match Route.all[each(0..Route.all.size)] {
      :link => tab.click("Preview and publish")
      :link_and_reload => {
        tab.click("Preview and publish")
        tab.reload()
      }
      :address => tab.visit("/desk/preview")
      :by_the_forum => for link in ["Forum", "Editor's desk", "Preview and publish"] {
        tab.click(link)
      }
      :reopened => {
        tab.close()
        tab = ed.open_tab("/desk/preview")
      }
    }

    expect obstacles(tab) == [part.warning] and not tab.is_visible("Publish No. 1")
    tab.click("Back to the desk")
    expect tab.value(part.field) == "Friday"
    is_saved = each(true, false)
    tab.click(if is_saved { part.saver } else { "Cancel" })
    for button in ["Preview and publish", "Publish No. 1", "Publish it"] { tab.click(button) }
    expect tab.address() == "/issues/1" and tab.is_visible("Friday") == is_saved
  })
}

test "the preview names everything that's unsaved, beside whatever else holds the issue up" {
  play(() => {
    ed = editor("ed")
    bridge = ready_issue(ed)
    tab = ed.open_tab(each("/desk", "/desk/"))
    retype(tab, :introduction, "")
    retype(tab, :line)
    tab.click("Edit Pool")
    tab.type("Line for Pool", "")
    record_outcome(ed, bridge, :resolved)
    tab.visit("/desk/preview")
    expect obstacles(tab) == [
      unsaved_bridge,
      "“Pool” has unsaved changes.",
      unsaved_heading,
      "“Bridge” has a newer outcome than its line.",
    ]
  })
}

test "a form that's only opened, or typed back to what's saved, holds nothing up" {
  play(() => {
    ed = editor("ed")
    _ = ready_issue(ed)
    tab = ed.open_tab("/desk")
    tab.click("Edit Pool")
    (part, saved) = each((Part.title, "High water"), (Part.line, "It reopens on Monday."))
    retype(tab, part)
    if each(false, true) { tab.reload() }
    tab.type(part.field, saved)
    expect tab.value(part.field) == saved
    tab.click("Preview and publish")
    expect tab.is_visible("Publish No. 1")
  })
}

test "typing for a story holds the issue up only while that story is in it" {
  play(() => {
    ed = editor("ed")
    _ = ready_issue(ed)
    tab = ed.open_tab("/desk")
    retype(tab, :line)
    for button in ["Take out Bridge", "Preview and publish"] { tab.click(button) }
    expect tab.is_visible("Publish No. 1")
    for button in ["Back to the desk", "Add Bridge", "Preview and publish"] { tab.click(button) }
    expect obstacles(tab) == [unsaved_bridge]
  })
}

test "one editor's typing holds up neither another editor nor the next issue" {
  play(() => {
    (ed, flo) = (editor("ed"), editor("flo"))
    bridge = ready_issue(ed)
    tab = ed.open_tab("/desk")
    retype(tab, each(Part.title, :line))
    tab.click("Preview and publish")

    other = flo.open_tab("/desk/preview")
    for button in ["Publish No. 1", "Publish it"] { other.click(button) }
    expect other.address() == "/issues/1" and other.is_visible("High water")

    _ = prepare(flo, [bridge])
    wait_for_desk()
    expect tab.is_visible("Publish No. 2")
    for link in ["Back to the desk", "Preview and publish"] { tab.click(link) }
    expect tab.is_visible("Publish No. 2")
  })
}

test "typing in another tab stops an issue, even one that's waiting to be confirmed" {
  play(() => {
    (ed, part) = (editor("ed"), each(Part.title, :line))
    _ = ready_issue(ed)
    (preview, tab) = (ed.open_tab("/desk/preview"), ed.open_tab("/desk"))
    preview.click("Publish No. 1")
    retype(tab, part)
    wait(1s)
    expect not preview.is_visible("Publish it") and obstacles(preview) == [part.warning]
    tab.click(part.saver)
    wait_for_desk()
    expect preview.is_visible("Friday") and preview.is_visible("Publish No. 1")
  })
}

test "a save that's refused still holds the issue up, and one whose reply is lost doesn't" {
  play(() => {
    (ed, part) = (editor("ed"), each(Part.title, :line))
    _ = ready_issue(ed)
    tab = ed.open_tab("/desk")
    retype(tab, part, "Friday".repeat(60))
    for button in [part.saver, "Preview and publish"] { tab.click(button) }
    expect obstacles(tab) == [part.warning]

    tab.click("Back to the desk")
    tab.type(part.field, "Friday")
    tab.set_network(:lost_reply(1))
    for button in [part.saver, "Preview and publish"] { tab.click(button) }
    wait(45s)
    expect tab.is_visible("Friday") and tab.is_visible("Publish No. 1")
  })
}

test "typing that another editor's first line has overtaken can still be read, and discarded" {
  play(() => {
    ed = editor("ed")
    bridge = started(ed, "Bridge")
    add_pick(ed, bridge)
    give_title(ed, "High water")
    tab = ed.open_tab("/desk")
    tab.type("Line for Bridge", "Friday")
    tab.click("Preview and publish")
    write_line(editor("flo"), bridge, "Monday")
    wait_for_desk()
    expect obstacles(tab) == [unsaved_bridge]
    tab.click("Back to the desk")
    expect tab.has_text(css(".entry"), "Friday")
    for button in ["Discard", "Preview and publish"] { tab.click(button) }
    expect tab.is_visible("Publish No. 1")
  })
}
