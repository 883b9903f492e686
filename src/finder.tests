// Finding any thread at the desk, to add it to the issue.
import test_tabs { BrowserTab, css }
import server/scenarios { wait }
import ./account { joined, signed_in }
import ./main { play }
import ./publishing { published }
import ./threads { started }

with scenarios

const field = "Add any other thread"

fn options(tab: BrowserTab) -> List<Text> { tab.texts(css("[role=option]")) }

// Types the words, and goes through all that's offered. Adds the first option that's wanted, if
// there is one.
fn add_found(tab: BrowserTab, words: Str, is_wanted: fn(Str) -> Bool) -> Bool {
  tab.type(field, words)
  loop {
    if options(tab).first_where(it => is_wanted(it)) is some(option) {
      tab.click(css("[role=option]", text: option))
      return true
    }

    if not options(tab).has("Older matches") { return false }
    tab.click("Older matches")
  }
}

fn is_plain_parking(option: Str) -> Bool {
  option.starts_with("Parking") and not option.contains("Street")
}

test "an editor adds a quiet thread, though eight newer titles have its word" with test_tabs {
  play(() => {
    (ann, bo, ed) = (joined("ann"), joined("bo"), signed_in("admin"))
    parking = started(ann, "Parking")
    _ = published(ed, [started(ann, "Bridge")])
    wait(1m)
    for street in ["Elm", "Fir", "High", "King", "Mill", "New", "Oak", "Quay"] {
      _ = started(bo, "Parking on {street} Street")
    }

    tab = ed.open_tab("/desk")
    expect add_found(tab, "Parking", is_plain_parking)
    expect tab.attribute(css(".picks .source"), "href") == "/threads/{parking}"
    expect not add_found(tab, "Parking", is_plain_parking)
  })
}
