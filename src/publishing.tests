import calls { Edit }
import tasks
import server/scenarios { TestClient, anonymous, kill, start, wait }
import ./account { joined }
import ./drafting { add_pick, desk_of, give_title, write_line }
import ./main { play }
import ./outcomes { record_outcome, undo_outcome }
import ./people
import ./publishing
import ./threads { started }

with scenarios

// Picks these threads, writes whatever is missing, and returns what the editor then sees.
pub fn prepare(ed: TestClient, picks: [Text] = []) -> Seen<Contents> {
  for id in picks { add_pick(ed, id) }
  desk = desk_of(ed)
  if desk.heading is none { give_title(ed, "News {desk.number}") }
  for entry in desk.follow_ups + desk.picks {
    if entry.progress == :ready { continue }
    write_line(ed, entry.thread_id, "{entry.title} in No. {desk.number}.")
  }

  :ready(contents) = ed.send(Server.publishing.preview()) else panic("the issue isn't ready")
  Seen.of(contents)
}

// Returns the issue as a visitor gets it.
pub fn published(ed: TestClient, picks: [Text] = []) -> Contents {
  seen = prepare(ed, picks)
  ed.send(Server.publishing.publish(seen))
  anonymous().send(Server.digest.read_issue(seen.value.number)).contents
}

// Gives each story's headline, and the changes that it follows up.
pub fn summary(contents: Contents) -> List<Text> {
  contents.stories.map(story => {
    if not story.is_follow_up { return copy story.headline }
    verdicts = story.changes.map(it => Text(it.verdict.name))
    "{story.headline}: {story.verdict_before.name} > {verdicts.join(" > ")}"
  })
}

test "each change is followed up once, ahead of the picks, even if it's reversed" {
  play(() => {
    (ann, ed) = (joined("ann"), people.editor("ed"))
    (pool, bridge, fair) = (started(ann, "Pool"), started(ann, "Bridge"), started(ann, "Fair"))
    expect summary(published(ed, [bridge])) == ["Bridge"]

    record_outcome(ann, bridge, :resolved)
    record_outcome(ann, fair, :resolved)  // It has never been featured, so this isn't owed.
    expect summary(published(ed, [pool])) == ["Bridge: open > resolved", "Pool"]
    expect summary(published(ed, [fair, bridge])) == ["Fair", "Bridge"]

    record_outcome(ann, bridge, :open)
    record_outcome(ann, bridge, :resolved)
    expect summary(published(ed)) == ["Bridge: resolved > open > resolved"]
    expect ed.send(Server.publishing.preview())
      == :blocked(5, ["The issue needs at least one story.", "The issue needs a title."])
  })
}

test "an outcome that changes during editing holds the issue up until it's written about" {
  play(() => {
    (ann, ed) = (joined("ann"), people.editor("ed"))
    bridge = started(ann, "Bridge")
    _ = published(ed, [bridge])
    without_it = prepare(ed, [started(ann, "Pool")])
    record_outcome(ann, bridge, :resolved)
    expect ed.send(Server.publishing.publish(without_it)) fails e
      and e.message == "“Bridge” has a new outcome, and needs its follow-up."
    expect ed.send(Server.drafting.take_out(2, bridge)) fails e
      and e.message.contains("has to stay")

    one_behind = prepare(ed)
    expect ed.send(Server.publishing.publish(without_it)) fails e and e.code == "changed_elsewhere"
    record_outcome(ann, bridge, :fell_through)
    expect ed.send(Server.publishing.publish(one_behind)) fails e
      and e.message == "“Bridge” has a newer outcome than its line."
    expect summary(published(ed)) == ["Bridge: open > resolved > fell_through", "Pool"]
  })
}

test "a pick that becomes a follow-up appears once, and follow-ups don't use up the picks" {
  play(() => {
    (ann, ed) = (joined("ann"), people.editor("ed"))
    ids = ["A", "B", "C", "D", "E", "F", "G"].map(title => started(ann, title))
    _ = published(ed, [ids[2]])
    _ = prepare(ed, ids[..6])
    record_outcome(ann, ids[2], :resolved)
    expect summary(published(ed, [ids[6]])) == ["C: open > resolved", "A", "B", "D", "E", "F", "G"]
  })
}

test "a follow-up that's undone is a pick again, and an issue still has only six of those" {
  play(() => {
    (ann, ed) = (joined("ann"), people.editor("ed"))
    ids = ["A", "B", "C", "D", "E", "F", "G"].map(title => started(ann, title))
    _ = published(ed, [ids[2]])
    _ = prepare(ed, ids[..6])
    record_outcome(ann, ids[2], :resolved)
    seen = prepare(ed, [ids[6]])
    undo_outcome(ann, ids[2])
    write_line(ed, ids[2], "No news after all.")
    too_many = "The issue has 7 picks, and room for 6. Take out 1."
    expect ed.send(Server.publishing.preview()) == :blocked(2, [too_many])
    expect ed.send(Server.publishing.publish(seen)) fails e and e.message == too_many

    ed.send(Server.drafting.take_out(2, ids[0]))
    expect summary(published(ed)) == ["B", "C", "D", "E", "F", "G"]
  })
}

test "nothing that happens afterward changes a published issue" {
  play(() => {
    (ann, ed) = (joined("ann"), people.editor("ed"))
    bridge = started(ann, "Bridge")
    first = published(ed, [bridge])
    too_late = "No. 1 has already been published, and can't be changed."
    expect ed.send(Server.publishing.publish(Seen.of(first))) fails e and e.message == too_late
    expect ed.send(Server.drafting.pick(1, bridge)) fails e and e.message == too_late
    expect ed.send(Server.threads.delete(bridge, Seen.of(0))) fails e
      and e.message == "This thread has been in the digest, so it has to stay."

    _ = ann.send(Server.threads.rename(bridge, Edit.of("Bridge", "Ford")))
    record_outcome(ann, bridge, :resolved)
    kill()
    start([])
    expect summary(published(ed)) == ["Ford: open > resolved"]
    expect anonymous().send(Server.digest.read_issue(1)).contents == first
  })
}

test "if two editors publish while an outcome changes, there's one issue and one mention" {
  set_time_limit(2m)
  play(() => {
    (ann, editors) = (joined("ann"), [people.editor("ed"), people.editor("flo")])
    (bridge, pool) = (started(ann, "Bridge"), started(ann, "Pool"))
    _ = published(editors[0], [bridge])
    presses = editors.map(ed => Server.publishing.publish(prepare(ed, [pool])))
    recording = Server.outcomes.record(bridge, Seen.of(0), :resolved, "Mended.")
    first = each(0..3)
    replies = simulate(only: [], () => tasks.map_index(3, i => {
      wait(1ms * ((i + 3 - first) % 3))
      if i < 2 { editors[i].post_call(presses[i]) } else { ann.post_call(recording) }
    }))

    issues_out = replies[..2].count(reply => reply.status() == 200)
    expect issues_out <= 1 and replies[2].status() == 200
    next = published(editors[0], [pool])
    expect next.number == 2 + issues_out and summary(next) == ["Bridge: open > resolved", "Pool"]
  })
}

test "a crash or a failing disk leaves a change either owed or published, and never both" {
  set_time_limit(2m)
  play(() => {
    ed = people.editor("ed")
    bridge = started(ed, "Bridge")
    _ = published(ed, [bridge])
    record_outcome(ed, bridge, :resolved)
    press = Server.publishing.publish(prepare(ed))
    same_call = ed.with_header("idempotency-key", "second-issue")
    _ = simulate(() => same_call.post_call(press))
    desk = desk_of(ed)
    expect (desk.number, desk.follow_ups.size) is (2, 1) | (3, 0)

    same_call.send(press)
    latest = anonymous().send(Server.digest.latest()) else panic("there are issues")
    expect latest.contents.number == 2 and summary(latest.contents) == ["Bridge: open > resolved"]
  })
}
