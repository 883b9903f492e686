// Undoing an outcome, as the server answers it.
import calls { Seen }
import tasks
import server/scenarios { TestClient, anonymous, kill, start, wait }
import ./account { joined, signed_in }
import ./drafting { desk_of }
import ./forum
import ./main { play }
import ./outcomes { record_outcome, steps_seen, undo_outcome }
import ./people { editor }
import ./posts
import ./publishing { prepare, published, summary }
import ./takedowns
import ./threads { started }

with scenarios

pub const too_late = "An outcome can only be undone within an hour. Record a change instead."
pub const not_seen = "This thread's outcome has changed since you saw it, so nothing was undone."

pub const reported =
  "The digest has reported this outcome, so it can't be undone. Record a change instead."

pub fn notes_of(member: TestClient, id: Str) -> List<Text> {
  member.send(Server.threads.one(id)).outcomes.map(it => it.note)
}

test "an outcome can be undone for an hour, even after a restart" {
  play(() => {
    ann = joined("ann")
    bridge = started(ann, "Bridge")
    record_outcome(ann, bridge, :resolved, "Mended.")
    kill()
    start([])
    wait(30m)
    undoing = Server.outcomes.undo(bridge, steps_seen(ann, bridge))
    if each(true, false) {
      wait(29m)
      ann.send(undoing)
      expect notes_of(ann, bridge).is_empty()
    } else {
      wait(30m)
      was = ann.send(Server.threads.one(bridge))
      expect ann.send(undoing) fails e and e.message == too_late
      expect ann.send(Server.threads.one(bridge)) == was
    }
  })
}

fn listed(member: TestClient) -> List<(Text, Moment)> {
  member.send(Server.forum.list()).threads.map(it => (it.title, it.last_active))
}

test "an undo that's sent from two tabs takes one outcome, and doesn't move its thread" {
  play(() => {
    (ann, bo) = (joined("ann"), joined("bo"))
    (bridge, pool, _) = (started(ann, "Bridge"), started(bo, "Pool"), started(bo, "Fair"))
    record_outcome(ann, bridge, :partly_resolved, "One lane.")
    wait(5m)
    record_outcome(ann, bridge, :resolved, "Both lanes.")
    wait(1m)
    _ = bo.send(Server.posts.reply(pool, "It's cold."))
    was = listed(bo)
    wait(4m)

    undoing = Server.outcomes.undo(bridge, steps_seen(ann, bridge))
    replies = simulate(only: [], () => tasks.map_index(2, _ => ann.post_call(undoing)))
    expect replies.count(it => it.status() == 200) == 1 and replies.any(it => it.contains(not_seen))
    expect notes_of(ann, bridge) == ["One lane."]
    expect listed(bo) == was and was.map(it => it.0) == ["Pool", "Bridge", "Fair"]

    wait(5m)
    undo_outcome(ann, bridge)
    expect bo.send(Server.forum.list(:settled)).threads.is_empty() and listed(bo) == was
    record_outcome(ann, bridge, :partly_resolved, "One lane.")
    expect notes_of(ann, bridge) == ["One lane."]
  })
}

test "a late undo doesn't take an outcome that was recorded again, nor a late outcome come back" {
  play(() => {
    ann = joined("ann")
    bridge = started(ann, "Bridge")
    recording = Server.outcomes.record(bridge, steps_seen(ann, bridge), :resolved, "Mended.")
    ann.send(recording)
    undoing = Server.outcomes.undo(bridge, steps_seen(ann, bridge))
    ann.send(undoing)
    expect ann.send(recording) fails e and e.code == "changed_elsewhere"

    record_outcome(ann, bridge, :resolved, "Mended.")
    expect ann.send(undoing) fails e and e.message == not_seen
    expect notes_of(ann, bridge) == ["Mended."]
  })
}

test "nobody else undoes an outcome, not even an admin, and nor is one undone that isn't there" {
  play(() => {
    ann = joined("ann")
    (bridge, pool) = (started(ann, "Bridge"), started(ann, "Pool"))
    record_outcome(ann, bridge, :resolved, "Mended.")
    wait(5m)
    undoing = Server.outcomes.undo(bridge, steps_seen(ann, bridge))
    for other in [joined("bo"), editor("ed"), signed_in("admin")] {
      expect other.send(undoing) fails e
        and e.message == "Only the person who started this thread can do that."
    }

    expect anonymous().send(undoing) fails e and e.kind is :signed_out
    expect notes_of(ann, bridge) == ["Mended."]
    expect undo_outcome(ann, pool) fails e and e.message == "This thread has no outcome to undo."
  })
}

test "an undone outcome counts toward the day's ten, and undoing doesn't" {
  play(() => {
    ann = joined("ann")
    bridge = started(ann, "Bridge")
    for _ in 0..10 {
      record_outcome(ann, bridge, :resolved)
      wait(3m)
      undo_outcome(ann, bridge)
    }

    kill()
    start([])
    for pause in [0s, 23h + 29m] {
      wait(pause)
      expect record_outcome(ann, bridge, :resolved) fails e
        and e.message == "This outcome has changed 10 times in a day. Try again tomorrow."
    }

    // Only the first of the ten is then a day old.
    wait(1m)
    record_outcome(ann, bridge, :resolved)
    expect record_outcome(ann, bridge, :open) fails e and e.message.ends_with("Try again tomorrow.")
  })
}

test "undoing one outcome doesn't give the one before it a new hour" {
  play(() => {
    ann = joined("ann")
    bridge = started(ann, "Bridge")
    record_outcome(ann, bridge, :partly_resolved, "Last week's.")
    wait(168h)
    again = signed_in("ann")
    record_outcome(again, bridge, :resolved, "Today's.")
    wait(10m)
    kill()
    start([])
    undo_outcome(again, bridge)
    expect undo_outcome(again, bridge) fails e and e.message == too_late
    expect notes_of(again, bridge) == ["Last week's."]
  })
}

test "an outcome that an issue has reported stays, though a newer one can be undone" {
  play(() => {
    (ann, ed) = (joined("ann"), editor("ed"))
    bridge = started(ann, "Bridge")
    is_follow_up = each(true, false)
    if is_follow_up { _ = published(ed, [bridge]) }
    record_outcome(ann, bridge, :resolved, "Mended.")
    _ = published(ed, [bridge])
    expect undo_outcome(ann, bridge) fails e and e.message == reported

    record_outcome(ann, bridge, :fell_through)
    undo_outcome(ann, bridge)
    expect undo_outcome(ann, bridge) fails e and e.message == reported
    expect notes_of(ann, bridge) == ["Mended."] and desk_of(ed).follow_ups.is_empty()
  })
}

test "if an outcome is undone as it's being published, just one of those happens" {
  set_time_limit(2m)
  play(() => {
    (ann, ed) = (joined("ann"), editor("ed"))
    (bridge, pool) = (started(ann, "Bridge"), started(ann, "Pool"))
    _ = published(ed, [bridge])
    record_outcome(ann, bridge, :resolved, "Mended.")
    press = Server.publishing.publish(prepare(ed, [pool]))
    undoing = Server.outcomes.undo(bridge, steps_seen(ann, bridge))
    late = each(0, 1)
    replies = simulate(only: [], () => tasks.map_index(2, i => {
      if i == late { wait(1ms) }
      if i == 0 { ed.post_call(press) } else { ann.post_call(undoing) }
    }))

    is_undone = notes_of(ann, bridge).is_empty()
    expect replies.map(it => it.status() == 200) == [not is_undone, is_undone]
    expect summary(published(ed, [pool])) == ["Pool"]
    expect desk_of(ed).number == if is_undone { 3 } else { 4 }
  })
}

test "a crash or a failing disk undoes an outcome wholly or not at all, and a retry takes no more" {
  set_time_limit(2m)
  play(() => {
    ann = joined("ann")
    bridge = started(ann, "Bridge")
    for note in ["One lane.", "Both lanes."] { record_outcome(ann, bridge, :resolved, note) }
    undoing = Server.outcomes.undo(bridge, steps_seen(ann, bridge))
    same_call = ann.with_header("idempotency-key", "the-undo")
    _ = simulate(() => same_call.post_call(undoing))
    expect (notes_of(ann, bridge).size, steps_seen(ann, bridge).value) is (2, 2) | (1, 3)

    same_call.send(undoing)
    expect notes_of(ann, bridge) == ["One lane."]
  })
}

test "an undo stops a deletion or a takedown that was decided before it" {
  play(() => {
    (ann, ed) = (joined("ann"), editor("ed"))
    bridge = started(ann, "Bridge")
    record_outcome(ann, bridge, :resolved, "Zebra")
    revision = ed.send(Server.threads.one(bridge)).revision
    undo_outcome(ann, bridge)
    expect ed.send(Server.threads.delete(bridge, Seen.of(revision))) fails e
      and e.code == "changed_elsewhere"

    record_outcome(ann, bridge, :resolved, "Mended.")
    expect ed.send(Server.takedowns.note(bridge, 0, Seen.of("Zebra"))) fails e
      and e.code == "changed_elsewhere"
    ed.send(Server.threads.delete(bridge, Seen.of(revision + 2)))
  })
}

test "taking down its note doesn't stop an outcome from being undone" {
  play(() => {
    (ann, ed) = (joined("ann"), editor("ed"))
    bridge = started(ann, "Bridge")
    record_outcome(ann, bridge, :resolved, "Zebra")
    undoing = Server.outcomes.undo(bridge, steps_seen(ann, bridge))
    ed.send(Server.takedowns.note(bridge, 0, Seen.of("Zebra")))
    ann.send(undoing)
    expect notes_of(ann, bridge).is_empty()
  })
}
