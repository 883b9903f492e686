// Typing at the desk that hasn't been saved.
import test_tabs { BrowserTab, css }
import server/scenarios { TestClient }
import ./drafting { add_pick, give_title, write_line }
import ./main { play }
import ./people { editor }
import ./threads { started }

with scenarios, test_tabs

// Makes an issue that's ready to publish, about the bridge and the pool. Returns the bridge's id.
fn ready_issue(ed: TestClient) -> Text {
  (bridge, pool) = (started(ed, "Bridge"), started(ed, "Pool"))
  for id in [bridge, pool] { add_pick(ed, id) }
  write_line(ed, bridge, "It reopens on Monday.")
  write_line(ed, pool, "It's cold.")
  give_title(ed, "High water", "A wet week.")
  bridge
}

test "an issue can't be published while a correction to it is unsaved" {
  play(() => {
    ed = editor("ed")
    _ = ready_issue(ed)
    tab = ed.open_tab("/desk")
    tab.click("Edit Bridge")
    tab.type("Line for Bridge", "It reopens on Friday.")
    tab.click("Preview and publish")
    expect not tab.is_visible("Publish No. 1")
  })
}

const unsaved_heading = "The issue's title or introduction has unsaved changes."
const unsaved_bridge = "“Bridge” has unsaved changes."

table Part     | opener: Str   | field: Str                | saver: Str                | warning: Str {
  title        | "Edit title"  | "Title of the issue"      | "Save title"              | unsaved_heading
  introduction | "Edit title"  | "Introduction (optional)" | "Save title"              | unsaved_heading
  headline     | "Edit Bridge" | "Headline for Bridge"     | "Save story about Bridge" | unsaved_bridge
  line         | "Edit Bridge" | "Line for Bridge"         | "Save story about Bridge" | unsaved_bridge
}

fn retype(tab: BrowserTab, part: Part, text: Str = "Friday") {
  tab.click(part.opener)
  tab.type(part.field, text)
}

fn obstacles(tab: BrowserTab) -> List<Text> { tab.texts(css(".obstacles li")) }

type Route = link | link_and_reload | address | by_the_forum | reopened

test "whatever is retyped holds the issue up until it's saved or discarded, by any way to the preview" {
  set_time_limit(2m)
  play(() => {
    (ed, part) = (editor("ed"), Part.all[each(0..Part.all.size)])
    _ = ready_issue(ed)
    var tab = ed.open_tab("/desk")
    retype(tab, part)
    match Route.all[each(0..Route.all.size)] {
      :link => tab.click("Preview and publish")
      :link_and_reload => {
        tab.click("Preview and publish")
        tab.reload()
      }
      :address => tab.visit("/desk/preview")
      :by_the_forum => for link in ["Forum", "Editor's desk", "Preview and publish"] {
        tab.click(link)
      }
      :reopened => {
        tab.close()
        tab = ed.open_tab("/desk/preview")
      }
    }

    expect obstacles(tab) == [part.warning] and not tab.is_visible("Publish No. 1")
    tab.click("Back to the desk")
    expect tab.value(part.field) == "Friday"
    is_saved = each(true, false)
    tab.click(if is_saved { part.saver } else { "Cancel" })
    for button in ["Preview and publish", "Publish No. 1", "Publish it"] { tab.click(button) }
    expect tab.address() == "/issues/1" and tab.is_visible("Friday") == is_saved
  })
}
