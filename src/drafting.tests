import tasks
import server/scenarios { TestClient }
import ./account { joined }
import ./desk { Desk }
import ./drafting
import ./issue { Line }
import ./main { play }
import ./outcomes { record_outcome }
import ./people
import ./publishing { prepare, published, summary }
import ./state { Title }
import ./threads { started }

with scenarios

// Each of these helpers acts from a screen that's up to date.
pub fn desk_of(ed: TestClient) -> Desk { ed.send(Server.desk.overview()) }

pub fn add_pick(ed: TestClient, id: Str) { ed.send(Server.drafting.pick(desk_of(ed).number, id)) }

pub fn give_title(ed: TestClient, title: Title, introduction: Str = "") {
  now = desk_of(ed)
  change = Edit.of(now.heading, some(Heading { title, introduction }))
  _ = ed.send(Server.drafting.set_heading(now.number, change))
}

// The story's headline is the thread's title.
pub fn write_line(ed: TestClient, id: Str, line: Line) {
  now = desk_of(ed)
  entry =
    (now.follow_ups + now.picks).first_where(it => it.thread_id == id) else panic("not listed")
  change = Edit.of(entry.wording, some(Wording { headline: entry.title, line }))
  _ = ed.send(Server.drafting.write_up(now.number, id, Seen.of(entry.outcome_steps), change))
}

fn picked_titles(ed: TestClient) -> Text { desk_of(ed).picks.map(it => it.title).join(" ") }

test "an editor picks each thread once, reorders them and takes one out" {
  play(() => {
    ed = people.editor("ed")
    (a, b, c) = (started(ed, "A"), started(ed, "B"), started(ed, "C"))
    for id in [a, b, c, a] { add_pick(ed, id) }
    expect picked_titles(ed) == "A B C"
    ed.send(Server.drafting.move(1, c, b))
    expect picked_titles(ed) == "A C B"
    ed.send(Server.drafting.move(1, a, none))
    expect picked_titles(ed) == "C B A"
    ed.send(Server.drafting.take_out(1, b))
    expect ed.send(Server.drafting.move(1, b, c)) fails e and e.kind is :invalid
    expect picked_titles(ed) == "C A"
  })
}

test "a pick that's moved ahead of itself stays where it is" {
  play(() => {
    ed = people.editor("ed")
    (a, b) = (started(ed, "A"), started(ed, "B"))
    for id in [a, b] { add_pick(ed, id) }
    ed.send(Server.drafting.move(1, a, a))
    expect picked_titles(ed) == "A B"
  })
}

test "two editors who pick at once get six picks between them, and a deleted thread frees a place" {
  play(() => {
    editors = [people.editor("ed"), people.editor("flo")]
    ids = List.filled_by(8, i => started(editors[0], "Thread {i}"))
    replies = tasks.map_index(8, i => editors[i % 2].post_call(Server.drafting.pick(1, ids[i])))
    expect replies.count(it => it.contains("This issue already has 6 picks.")) == 2

    editors[0].send(Server.threads.delete(desk_of(editors[0]).picks[0].thread_id, Seen.of(0)))
    expect desk_of(editors[1]).picks.size == 5
    add_pick(editors[1], started(editors[1], "One more"))
  })
}

test "a line is outdated by a new outcome, and can't be saved without seeing that" {
  play(() => {
    (ann, ed) = (joined("ann"), people.editor("ed"))
    bridge = started(ann, "The bridge")
    add_pick(ed, bridge)
    expect desk_of(ed).picks[0].progress == :unwritten
    write_line(ed, bridge, "It's closed.")
    written = copy desk_of(ed).picks[0]
    expect written.progress == :ready

    record_outcome(ann, bridge, :resolved)
    expect desk_of(ed).picks[0].progress == :outdated
    same_words = Edit.of(written.wording, written.wording)
    expect ed.send(Server.drafting.write_up(1, bridge, Seen.of(0), same_words)) fails e
      and e.message == "Its outcome has just changed. Read that, and save again."
    write_line(ed, bridge, "It's closed.")
    expect desk_of(ed).picks[0].progress == :ready
  })
}

test "a pick that's taken out keeps its line for that issue, and not for the next" {
  play(() => {
    ed = people.editor("ed")
    (bridge, pool) = (started(ed, "Bridge"), started(ed, "Pool"))
    _ = prepare(ed, [bridge, pool])
    ed.send(Server.drafting.take_out(1, pool))
    add_pick(ed, pool)
    entry = copy desk_of(ed).picks[1]
    expect entry.progress == :ready and entry.wording?.line == "Pool in No. 1."

    ed.send(Server.drafting.take_out(1, pool))
    expect summary(published(ed)) == ["Bridge"]
    add_pick(ed, pool)
    expect desk_of(ed).picks[0].progress == :unwritten
  })
}
