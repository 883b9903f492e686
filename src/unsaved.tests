// Typing at the desk that hasn't been saved.
import test_tabs
import server/scenarios { TestClient }
import ./drafting { add_pick, give_title, write_line }
import ./main { play }
import ./people { editor }
import ./threads { started }

with scenarios, test_tabs

// Makes an issue that's ready to publish, about the bridge and the pool. Returns the bridge's id.
fn ready_issue(ed: TestClient) -> Text {
  (bridge, pool) = (started(ed, "Bridge"), started(ed, "Pool"))
  for id in [bridge, pool] { add_pick(ed, id) }
  write_line(ed, bridge, "It reopens on Monday.")
  write_line(ed, pool, "It's cold.")
  give_title(ed, "High water", "A wet week.")
  bridge
}

test "an issue can't be published while a correction to it is unsaved" {
  play(() => {
    ed = editor("ed")
    _ = ready_issue(ed)
    tab = ed.open_tab("/desk")
    tab.click("Edit Bridge")
    tab.type("Line for Bridge", "It reopens on Friday.")
    tab.click("Preview and publish")
    expect not tab.is_visible("Publish No. 1")
  })
}
