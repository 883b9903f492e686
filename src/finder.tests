import calls { Seen }
import test_tabs { BrowserTab, css }
import server/scenarios { TestClient, wait }
import ./account { joined, signed_in }
import ./desk
import ./drafting { add_pick }
import ./main { play }
import ./outcomes { record_outcome }
import ./posts
import ./publishing { published }
import ./threads { started }

with scenarios

const field = "Add any other thread"

fn options(tab: BrowserTab) -> List<Text> { tab.texts(css("[role=option]")) }

// Types the words, and goes through all that's offered. Adds the first option that's wanted, if
// there is one.
fn add_found(tab: BrowserTab, words: Str, is_wanted: fn(Str) -> Bool) -> Bool {
  tab.type(field, words)
  loop {
    if options(tab).first_where(it => is_wanted(it)) is some(option) {
      tab.click(css("[role=option]", text: option))
      return true
    }

    if not options(tab).has("Older matches") { return false }
    tab.click("Older matches")
  }
}

fn is_plain_parking(option: Str) -> Bool {
  option.starts_with("Parking") and not option.contains("Street")
}

test "an editor adds a quiet thread, though eight newer titles have its word" with test_tabs {
  play(() => {
    (ann, bo, ed) = (joined("ann"), joined("bo"), signed_in("admin"))
    parking = started(ann, "Parking")
    _ = published(ed, [started(ann, "Bridge")])
    wait(1m)
    for street in ["Elm", "Fir", "High", "King", "Mill", "New", "Oak", "Quay"] {
      _ = started(bo, "Parking on {street} Street")
    }

    tab = ed.open_tab("/desk")
    expect add_found(tab, "Parking", is_plain_parking)
    expect tab.attribute(css(".picks .source"), "href") == "/threads/{parking}"
    expect not add_found(tab, "Parking", is_plain_parking)
  })
}

test "an editor tells the first of thirty threads with one title from the rest" with test_tabs {
  set_time_limit(2m)
  play(() => {
    (ann, bo) = (joined("ann"), joined("bo"))
    anns = started(ann, "Parking")
    var bos = List<Text>()
    for _ in 0..30 {
      wait(23h, jumps: 1)
      bos.push(started(bo, "Parking"))
    }

    ed = signed_in("admin")
    add_pick(ed, anns)
    tab = ed.open_tab("/desk")
    expect all_offered(tab, "Parking").count(it => it.contains("bo · ")) == 30
    expect not add_found(tab, "parking", it => it.contains("ann · "))
    expect add_found(tab, "Parking", it => it.contains("bo · Mar 2, 2027"))
    expect picked_ids(ed) == [anns, bos[0]]
  })
}

// Every thread that's offered for these words, in order.
fn all_offered(tab: BrowserTab, words: Str) -> List<Text> {
  tab.type(field, words)
  var seen = List<Text>()
  loop {
    seen.append(options(tab).filter(it => it != "Older matches" and it != "Newer matches"))
    if not options(tab).has("Older matches") { return seen }
    tab.click("Older matches")
  }
}

fn picked_ids(ed: TestClient) -> List<Text> {
  ed.send(Server.desk.overview()).picks.map(it => it.thread_id)
}

// The sizes are on both sides of a full page. One member starts all the threads within seconds.
test "each thread that isn't in the issue is offered once, unlike any other, and is the one added"
    with test_tabs {
  set_time_limit(3m)
  (size, words) = (each(1, 8, 9, 16, 17), each(" ", "parking"))
  play(() => {
    (bo, ed) = (joined("bo"), signed_in("admin"))
    owed = started(bo, "Parking")
    _ = published(ed, [owed])
    record_outcome(bo, owed, :resolved)
    ids = List.filled_by(size + 1, i => bo.send(Server.threads.start("Parking", "Bay {i}?")))
    add_pick(ed, ids[size])

    tab = ed.open_tab("/desk")
    offered = all_offered(tab, words)
    expect offered.size == size and Set.of(offered).size == size
    expect add_found(tab, "PARKING", it => it.contains("Bay 0?"))
    expect picked_ids(ed) == [ids[size], ids[0]]
  })
}

test "the keys turn the pages both ways, and new words start from the first" with test_tabs {
  play(() => {
    bo = joined("bo")
    for i in 0..9 {
      _ = started(bo, "Bay {i}")
      wait(1m)
    }

    tab = signed_in("admin").open_tab("/desk")
    tab.type(field, "bay")
    first_page = options(tab)
    for key in ["up", "enter"] { tab.press(key) }
    expect tab.texts(css(".turn, .match > *")) == [
      "Newer matches",
      "Bay 0",
      "bo · Mar 1, 2027, 9:00:00 AM · 1 post",
      "What does everyone think?",
    ]

    for key in ["down", "enter"] { tab.press(key) }
    expect options(tab) == first_page
    tab.click("Older matches")
    tab.type(field, "ba")
    expect options(tab) == first_page
  })
}

test "a match shows its earliest post that's left, and can be added once it has none"
    with test_tabs {
  play(() => {
    (ann, bo, ed) = (joined("ann"), joined("bo"), signed_in("admin"))
    cafe = ann.send(Server.threads.start("Café on Elm Street", "Is it open?"))
    _ = bo.send(Server.posts.reply(cafe, "From Monday."))
    tab = ed.open_tab("/desk")
    for (count, opening) in [
      ("2 posts", "Is it open?"), ("1 post", "From Monday."), ("0 posts", ""),
    ] {
      tab.reload()
      tab.type(field, "elm CAFE")
      expect tab.texts(css(".match > *"))
        == ["Café on Elm Street", "ann · Mar 1, 2027, 9:00:00 AM · {count}", opening]
      if ed.send(Server.posts.page(cafe)).posts.first() is some(post) {
        ed.send(Server.posts.remove(cafe, post.id, Seen.of(post.text)))
      }
    }

    expect add_found(tab, "elm CAFE", _ => true) and picked_ids(ed) == [cafe]
  })
}
