import calls { Edit, Seen }
import test_tabs { css }
import server/scenarios { TestClient }
import ./account { joined }
import ./drafting { add_pick }
import ./main { play }
import ./outcomes { record_outcome }
import ./people
import ./posts
import ./publishing { published }
import ./threads { started }

with scenarios

pub fn reply_from(members: [TestClient], thread_id: Str) {
  for member in members {
    _ = member.send(Server.posts.reply(thread_id, "Hear, hear."))
  }
}

// Gives each suggestion's title, with its counts of people and posts.
fn ranking(ed: TestClient) -> List<Text> {
  ed.send(Server.suggestions.ranked()).map(it => "{it.title} {it.people}/{it.posts}")
}

test "threads are ranked by different people, and then by the latest post" {
  play(() => {
    (ann, bo, ed) = (joined("ann"), joined("bo"), people.editor("ed"))
    (wide, late, loud) = (started(ann, "Wide"), started(ann, "Late"), started(ann, "Loud"))
    reply_from([bo, ed], wide)
    reply_from([bo, ann, bo, ann], loud)
    reply_from([bo], late)
    _ = started(bo, "Lone")
    expect ranking(ed) == ["Wide 3/3", "Late 2/2", "Loud 2/5", "Lone 1/1"]

    for number in 1..=6 { _ = started(bo, "Filler {number}") }
    expect ranking(ed).size == 8 and ranking(ed)[0] == "Wide 3/3"
  })
}

test "only posts that were written since the last issue, and are still there, count" {
  play(() => {
    (ann, bo, ed) = (joined("ann"), joined("bo"), people.editor("ed"))
    (bridge, pool) = (started(ann, "Bridge"), started(ann, "Pool"))
    reply_from([bo, ed], pool)
    _ = published(ed, [bridge])
    first = copy ann.send(Server.posts.page(pool)).posts[0]
    _ = ann.send(Server.posts.update(pool, first.id, Edit.of(first.text, "Reworded.")))
    record_outcome(ann, pool, :resolved)
    expect ranking(ed).is_empty()

    reply_from([bo, ed], pool)
    expect ranking(ed) == ["Pool 2/2"]
    last = copy ed.send(Server.posts.page(pool)).posts[4]
    ed.send(Server.posts.remove(pool, last.id, Seen.of(last.text)))
    expect ranking(ed) == ["Pool 1/1"]
    ed.send(Server.threads.delete(pool, Seen.of(ed.send(Server.threads.one(pool)).revision)))
    expect ranking(ed).is_empty()
  })
}

test "a follow-up or a pick is neither suggested nor found" {
  play(() => {
    ed = people.editor("ed")
    (bridge, _) = (started(ed, "Old bridge"), started(ed, "Old fair"))
    _ = published(ed, [bridge])
    reply_from([ed], bridge)
    expect ranking(ed) == ["Old bridge 1/1"]

    record_outcome(ed, bridge, :resolved)
    add_pick(ed, started(ed, "Old pool"))
    expect ranking(ed).is_empty()
    expect ed.send(Server.suggestions.find("old")).threads.map(it => it.title) == ["Old fair"]
    expect ed.send(Server.suggestions.find("new")).threads.is_empty()
  })
}

test "an editor adds suggested threads and a quiet one, until the issue is full" with test_tabs {
  play(() => {
    (ann, bo, ed) = (joined("ann"), joined("bo"), people.editor("ed"))
    (bridge, _) = (started(ann, "Bridge"), started(ann, "Quiet corner"))
    _ = published(ed, [bridge])
    reply_from([ann, bo, ann], bridge)
    record_outcome(bo, started(bo, "Pool"), :resolved)

    tab = ed.open_tab("/desk")
    expect tab.is_visible("By how many different people have posted since No. 1")
    expect tab.texts(css(".suggestion a, .suggestion small"))
      == ["Bridge", "2 people · 3 posts · Featured before", "Pool", "1 person · 1 post · Resolved"]
    expect tab.attribute(css(".suggestion + .suggestion .bar"), "style") == "width: 50%;"

    tab.click("Add Pool")
    tab.type("Add any other thread", "quiet")
    tab.click(css("[role=option] strong", text: "Quiet corner"))
    expect tab.texts(css(".picks .source")) == ["Pool", "Quiet corner"]

    for number in 3..=6 { add_pick(ed, started(ann, "Pick {number}")) }
    tab.reload()
    expect tab.is_disabled("Add Bridge") and tab.is_visible("6 of 6 places taken")
  })
}
