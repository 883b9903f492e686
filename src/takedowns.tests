import calls { Edit }
import tasks
import server/scenarios { anonymous, wait }
import ./account { joined, signed_in }
import ./drafting { desk_of }
import ./forum
import ./main { play }
import ./outcomes { ShownOutcome, record_outcome }
import ./people { invited }
import ./posts
import ./publishing { prepare, published, summary }
import ./roles { Role }
import ./suggestions
import ./takedowns
import ./threads { started }
import ./digest

with scenarios

test "only an editor takes down a title, which no search then finds, and its starter picks another" {
  play(() => {
    (ann, bo, ed) = (joined("ann"), joined("bo"), people.editor("ed"))
    id = started(ann, "Old bridge")
    first = published(ed, [id])
    _ = ann.send(Server.threads.rename(id, Edit.of("Old bridge", "Zebra rubbish")))
    taking_down = Server.takedowns.title(id, Seen.of("Zebra rubbish"))
    for member in [ann, bo] {
      expect member.send(taking_down) fails e and e.kind is :forbidden
    }

    ed.send(taking_down)
    expect bo.send(Server.forum.list()).threads.map(it => it.title) == ["Title removed"]
    expect bo.send(Server.forum.list(:everything, "zebra")).threads.is_empty()
    expect ed.send(Server.suggestions.find("zebra")).threads.is_empty()
    expect anonymous().send(Server.digest.read_issue(1)).contents == first

    _ = ann.send(Server.threads.rename(id, Edit.of("Title removed", "Bridge")))
    expect ed.send(taking_down) fails e and e.code == "changed_elsewhere"
    expect bo.send(Server.threads.one(id)).title == "Bridge"
  })
}

test "a headline that an editor has saved stays, though its thread's title is taken down" {
  play(() => {
    ed = people.editor("ed")
    id = started(joined("ann"), "Zebra")
    _ = prepare(ed, [id])
    ed.send(Server.takedowns.title(id, Seen.of("Zebra")))
    entry = copy desk_of(ed).picks[0]
    expect entry.title == "Title removed" and entry.wording?.headline == "Zebra"
    expect entry.progress == :ready
  })
}

test "if a title is renamed and taken down at once, just one of those is saved" {
  play(() => {
    (ann, ed) = (joined("ann"), people.editor("ed"))
    (id, late) = (started(ann, "Zebra"), each(0, 1))
    replies = tasks.map_index(2, i => {
      if i == late { wait(1ms) }
      if i == 0 {
        return ann.post_call(Server.threads.rename(id, Edit.of("Zebra", "Bridge")))
      }

      ed.post_call(Server.takedowns.title(id, Seen.of("Zebra")))
    })

    saved = copy ann.send(Server.threads.one(id)).title
    expect saved != "Zebra"
    expect replies.map(it => it.status() == 200) == [saved == "Bridge", saved == "Title removed"]
  })
}

test "taking down a note neither settles a follow-up nor owes one, and its line stays ready" {
  play(() => {
    (ann, ed) = (joined("ann"), people.editor("ed"))
    id = started(ann, "Bridge")
    _ = published(ed, [id])
    record_outcome(ann, id, :resolved, "Zebra")
    (outcome, preview) = (copy ann.send(Server.threads.one(id)).outcomes[0], prepare(ed))
    wait(1h)

    (taking_down, is_early) = (Server.takedowns.note(id, 0, Seen.of("Zebra")), each(true, false))
    expect ann.send(taking_down) fails e and e.kind is :forbidden
    left = ShownOutcome { ..outcome, note: "Note removed" }
    if is_early {
      ed.send(taking_down)
      [entry] = desk_of(ed).follow_ups else panic("it's still owed")
      expect entry.progress == :ready and entry.untold == [left]
    }

    ed.send(Server.publishing.publish(preview))
    if not is_early { ed.send(taking_down) }
    expect ann.send(Server.threads.one(id)).outcomes == [left]
    expect summary(ann.send(Server.digest.read_issue(2)).contents) == ["Bridge: open > resolved"]
    expect desk_of(ed).follow_ups.is_empty()
  })
}

test "a note isn't taken down unless it's the one that its editor saw" {
  play(() => {
    ed = people.editor("ed")
    id = started(ed, "Bridge")
    for words in ["Mended.", "Zebra"] { record_outcome(ed, id, :resolved, words) }
    expect ed.send(Server.takedowns.note(id, 0, Seen.of("Zebra"))) fails e
      and e.code == "changed_elsewhere"
    expect ed.send(Server.takedowns.note(id, each(-1, 2), Seen.of("Zebra"))) fails e
      and e.kind is :not_found
  })
}

test "two members' names are taken down, and each picks another" {
  play(() => {
    (ed, members) = (people.editor("ed"), [invited("ann"), invited("bo")])
    for (member, user_id) in members {
      id = started(member, "Bridge")
      ed.send(Server.takedowns.name(user_id, Seen.of(Text(member.send(Server.account.my_name())))))
      expect ed.send(Server.posts.page(id)).posts[0].author == "Name removed"
      expect ed.send(Server.threads.one(id)).starter == "Name removed"
    }

    expect ed.send(Server.people.list()).map(it => it.name)
      == ["Admin", "ed", "Name removed", "Name removed"]
    for i, (member, _) in members {
      _ = member.send(Server.account.rename(Edit.of("Name removed", "Member {i}")))
    }

    expect ed.send(Server.takedowns.name(members[0].1, Seen.of("ann"))) fails e
      and e.code == "changed_elsewhere"
    expect ed.send(Server.takedowns.name("nobody", Seen.of(""))) fails e and e.kind is :not_found
  })
}

test "someone can take down a name just if they may disable its owner" {
  play(() => {
    (role, other_role) = (Role.all[each(0..3)], Role.all[each(0..3)])
    ((ann, ann_id), (_, bo_id)) = (invited("ann", role), invited("bo", other_role))
    expect ann.send(Server.takedowns.name(ann_id, Seen.of("ann"))) fails e and e.kind is :forbidden
    status = if (role, other_role) is (:admin, _) | (:editor, :member) { 200 } else { 403 }
    expect ann.post_call(Server.takedowns.name(bo_id, Seen.of("bo"))).status() == status
    expect ann.post_call(Server.people.set_disabled(bo_id, true)).status() == status
  })
}

test "an issue keeps its signature when its editor's name is taken down" {
  play(() => {
    (ed, id) = invited("ed", :editor)
    _ = published(ed, [started(ed, "Bridge")])
    signed_in("admin").send(Server.takedowns.name(id, Seen.of("ed")))
    expect anonymous().send(Server.digest.read_issue(1)).contents.editor == "ed"
  })
}
