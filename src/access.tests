import calls { Edit, Seen }
import server/access_test { Customer }
import server/scenarios { TestClient, anonymous }
import server/two_worlds
import ./account { joined, signed_in }
import ./desk
import ./digest { Contents }
import ./drafting
import ./mailbox { stop_code_in }
import ./main { play }
import ./manuscript { Wording }
import ./outcomes { record_outcome, undo_outcome }
import ./people { invited }
import ./posts
import ./publishing { prepare, published }
import ./stopping
import ./subscribing { subscribed }
import ./threads { started }

// This fails if a member can see or change what's another's, or use what's only for editors. It
// finds each export by itself. The list has those that are meant to be shared.
test "each route keeps users apart" with scenarios {
  set_time_limit(5m)
  access_test.run(play, set_up_users, [
    :shared("/_calls/account/join"),
    :shared("/_calls/reset/*"),
    :shared("/_calls/digest/*"),
    :shared("/_calls/subscribing/*"),
    :shared_input("/_calls/stopping/*", "code"),
    :shared_input("/unsubscribe/:code", "code"),
    :shared("/_calls/forum/list"),
    :shared("/_calls/threads/one"),
    :shared("/_calls/posts/page"),
    :shared("/_calls/posts/reply"),
  ])
}

// The test above lets a `:shared` route send anything. This one plays a scene twice, changing only
// a secret, and fails if any route then sends an outsider something different.
test "only editors can tell what a member's email address is" with scenarios {
  set_time_limit(5m)
  two_worlds.run(play, worlds => {
    (admin, (bo, _)) = (signed_in("admin"), invited("bo"))
    _ = worlds.secretly_either(
      owner: admin,
      outsiders: [bo, anonymous()],
      () => admin.post_call(Server.people.invite("Ann", "ann@example.com", :member)),
      () => admin.post_call(Server.people.invite("Ann", "amy@example.com", :member)),
    )
    try_other_calls([bo, anonymous()], "")
  })
}

test "only editors can tell what's in the next issue" with scenarios {
  set_time_limit(5m)
  two_worlds.run(play, worlds => {
    (ed, ann) = (people.editor("ed"), joined("ann"))
    bridge = started(ann, "Bridge")
    _ = published(ed, [bridge])
    record_outcome(ann, bridge, :resolved)
    _ = worlds.secretly(owner: ed, outsiders: [ann, anonymous()], () => {
      _ = prepare(ed, [bridge])
      ed.post_call(Server.desk.overview())
    })

    undo_outcome(ann, bridge)
    try_other_calls([ann, anonymous()], bridge)
  })
}

test "a visitor can't tell what has happened in the forum since the last issue" with scenarios {
  set_time_limit(5m)
  two_worlds.run(play, worlds => {
    ann = joined("ann")
    bridge = started(ann, "Bridge")
    _ = published(people.editor("ed"), [bridge])
    _ = worlds.secretly(owner: ann, outsiders: [anonymous()], () => {
      record_outcome(ann, bridge, :resolved)
      _ = ann.send(Server.threads.rename(bridge, Edit.of("Bridge", "Ford")))
      _ = ann.send(Server.posts.reply(bridge, "It's open."))
      ann.post_call(Server.threads.start("Pool", "It's cold."))
    })

    try_other_calls([anonymous()], bridge)
  })
}

// two_worlds can't make up the arguments of these calls.
fn try_other_calls(outsiders: [TestClient], thread_id: Str) {
  wording = Edit.of(none, some(Wording { headline: "Mine", line: "All mine." }))
  contents = Contents { number: 2, title: "News 2", introduction: "", editor: "", stories: [] }
  for outsider in outsiders {
    expect outsider.send(Server.drafting.write_up(2, thread_id, Seen.of(0), wording)) fails e
      and e.kind is :forbidden | :signed_out
    expect outsider.send(Server.people.withdraw("anyone")) fails e
      and e.kind is :forbidden | :signed_out
    expect outsider.send(Server.publishing.publish(Seen.of(contents))) fails e
      and e.kind is :forbidden | :signed_out
  }
}

// This names what an editor may use, so that a new route for people has to refuse them too.
const only_for_admins = """
  /_calls/people/* except /_calls/people/list /_calls/people/invite /_calls/people/withdraw
  /_calls/people/set_disabled
  """

// This is called for each of two users, on one server.
fn set_up_users(name: Str) -> Customer {
  (user, signed_out, admin) = (joined(name), joined("old-{name}"), signed_in("admin"))
  expect signed_out.post("/_calls/sign_out", "").status() == 204
  ((clerk, _), (leaver, leaver_id)) =
    (invited("clerk-{name}", :editor), invited("left-{name}", :editor))
  use_forum(name, user, clerk)
  use_mail(name, user)
  Customer {
    people: [user],
    staff: [copy admin, copy clerk],  // They may see every user's data.
    staff_only: [
      "/_calls/people/*", "/_calls/threads/delete", "/_calls/desk/*", "/_calls/drafting/*",
      "/_calls/publishing/*", "/_calls/suggestions/*", "/_calls/takedowns/*",
      "/_calls/circulation/*",
    ],
    refused: [(signed_out, "/_calls/account/my_name"), (clerk, only_for_admins)],
    leavers: [(leaver, admin.new_call(Server.people.set_disabled(leaver_id, true)))],
  }
}

// Makes the calls whose arguments have to agree, which the test can't make up by itself.
fn use_forum(name: Str, member: TestClient, editor: TestClient) {
  _ = member.send(Server.account.rename(Edit.of(name, "{name} the second")))
  (kept, spam) = (started(member, "{name}'s bridge"), started(member, "{name}'s spam"))
  _ = member.send(Server.threads.rename(kept, Edit.of("{name}'s bridge", "{name}'s ford")))
  _ = member.send(Server.posts.reply(kept, "{name} replies"))
  [first, second] = member.send(Server.posts.page(kept)).posts else panic("there are two posts")
  _ = member.send(Server.posts.update(kept, first.id, Edit.of(first.text, "{name} asks")))
  member.send(Server.posts.remove(kept, second.id, Seen.of(second.text)))
  record_outcome(member, kept, :resolved, "{name} mended it")
  record_outcome(member, kept, :fell_through, "{name} slipped")
  undo_outcome(member, kept)
  editor.send(Server.threads.delete(spam, Seen.of(0)))
  _ = published(editor, [kept])
}

// The test can't find the link for stopping by itself.
fn use_mail(name: Str, member: TestClient) {
  code = stop_code_in(subscribed("reader-{name}"))
  _ = member.send(Server.stopping.topics(code))
  member.send(Server.stopping.one(code, :every_issue))
  member.send(Server.stopping.everything(code))
  expect member.post("/unsubscribe/{code}", "").status() == 200
}
