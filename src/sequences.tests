// Has two editors and two members take generated steps, on both the server and the model in
// model.tests. Each answer has to agree, and so does all that editors and visitors then see.
import calls { Edit, Seen }
import random { Rng }
import server/scenarios { TestClient, anonymous, wait }
import ../share/verdicts { Verdict }
import ./account { joined, signed_in }
import ./digest { Contents, Mention, ShownStory }
import ./drafting { desk_of, give_title }
import ./lineup { Progress }
import ./main { play }
import ./manuscript { Wording }
import ./model {
  Action, Answer, Issue, Model, Person, Step, Story, Suggestion, Which, headline_at, line_at,
}
import ./outcomes { record_outcome, undo_outcome }
import ./people { editor }
import ./posts
import ./publishing
import ./suggestions
import ./takedowns
import ./threads { started }

with scenarios

// A server and its model, with what each person has on their screen.
data Trial {
  model: Model,
  clients: List<TestClient>,
  ids: List<Text>,
  outcome_steps: Map<(Person, Text), Int> = Map(),
  previews: Map<Person, Contents> = Map(),
}

fn Trial.new() -> Trial {
  start = Model()
  clients = Person.all.map(it => if it.is_editor() { editor(it.name) } else { joined(it.name) })
  ids = start.threads.map(it => started(clients[Int(it.starter)], "A member's title"))
  give_title(clients[Int(Person.ed)], "News")
  Trial { model: start, clients, ids }
}

fn Trial.ed(self) -> read TestClient { @clients[Int(Person.ed)] }

fn Trial.take_step(edit self, step: Step) {
  answer = @model.apply(step)
  message: Text = {
    @send(step)
    "Done."
  } catch calls.CallError(refusal) {
    refusal.message
  }

  expect Answer.all.filter(it => message.contains(it.words)) == [answer]
  @compare_desk()
}

// ## Acting on the server

fn Trial.send(edit self, step: Step) {
  (client, number) = (copy @clients[Int(step.person)], @model.issues.size + 1)
  match step.action {
    :reply(which) => _ = client.send(Server.posts.reply(@ids[which], "A member's post."))
    :remove_last_post(which) => remove_last_post(client, @ids[which])
    :record(which, verdict) => {
      wait(3h)                                             // to stay within the daily limit
      @clients = Person.all.map(it => signed_in(it.name))  // since a long walk outlasts a session
      record_outcome(client, @ids[which], verdict, "Note {@model.time}.")
    }
    :undo(which) => undo_outcome(client, @ids[which])
    :delete(which) => {
      revision = client.send(Server.threads.one(@ids[which])).revision catch _ { 0 }
      client.send(Server.threads.delete(@ids[which], Seen.of(revision)))
    }
    :take_down(which) => take_down(client, @ids[which])
    :pick(which) => client.send(Server.drafting.pick(number, @ids[which]))
    :take_out(which) => client.send(Server.drafting.take_out(number, @ids[which]))
    :move(which, ahead_of) =>
      client.send(Server.drafting.move(number, @ids[which], ahead_of.map(it => copy @ids[it])))
    :open_desk => {
      desk = desk_of(client)
      for entry in desk.follow_ups + desk.picks {
        @outcome_steps[(step.person, entry.thread_id)] = entry.outcome_steps
      }
    }
    :write(which) => @write(step.person, @ids[which])
    :preview => match client.send(Server.publishing.preview()) {
      :ready(contents) => @previews[step.person] = contents
      :blocked(_, obstacles) => fail calls.invalid(obstacles[0])
    }
    :publish => @publish(step.person)
  }
}

fn remove_last_post(client: TestClient, id: Str) {
  last = copy client.send(Server.posts.page(id, Int.max_value())).posts.last()
  client.send(Server.posts.remove(id, last?.id else "gone", Seen.of(last?.text else "Gone.")))
}

fn take_down(client: TestClient, id: Str) {
  title: Text = client.send(Server.threads.one(id)).title catch _ { "Gone" }
  client.send(Server.takedowns.title(id, Seen.of(title)))
  history = copy client.send(Server.threads.one(id)).outcomes
  latest = history.last() else return
  client.send(Server.takedowns.note(id, history.size - 1, Seen.of(latest.note)))
}

fn Trial.write(self, person: Person, id: Text) {
  desk = desk_of(@ed())
  saved = (desk.follow_ups + desk.picks).first_where(it => it.thread_id == id)?.wording
  wording = Wording { headline: headline_at(@model.time), line: line_at(@model.time) }
  seen = Seen.of(@outcome_steps.get((person, id)) else 0)
  _ = @clients[Int(person)].send(
    Server.drafting.write_up(desk.number, id, seen, Edit.of(saved, some(wording)))
  )
}

// Someone who has never previewed an issue sends a blank one.
fn Trial.publish(self, person: Person) {
  blank = Contents {
    number: desk_of(@ed()).number,
    title: "",
    introduction: "",
    editor: "",
    stories: [],
  }

  @clients[Int(person)].send(Server.publishing.publish(Seen.of(@previews.get(person) else blank)))
  give_title(@ed(), "News")
  @compare_digest()
}

// ## Comparing it with the model

fn Trial.compare_desk(self) {
  desk = desk_of(@ed())
  expect desk.number == @model.issues.size + 1
  expect desk.follow_ups.map(it => @which(it.thread_id)) == @model.follow_ups()
  expect desk.picks.map(it => @which(it.thread_id)) == @model.picks()
  for entry in desk.follow_ups + desk.picks {
    thread = @model.threads[@which(entry.thread_id)]
    expect entry.untold.map(it => it.verdict) == thread.unreported
    expect entry.wording?.line == thread.line_time.map(line_at)
    expect entry.progress == match (thread.line_time, thread.is_line_current) {
      (none, _) => Progress.unwritten
      (_, false) => :outdated
      (_, true) => :ready
    }
  }

  suggested = @ed().send(Server.suggestions.ranked()).map(it => {
    Suggestion { thread: @which(it.thread_id), people: it.people, posts: it.posts }
  })

  expect suggested == @model.suggestions()
}

fn Trial.compare_digest(self) {
  visitor = anonymous()
  issues = visitor.send(Server.digest.archive()).reversed().map(listed => {
    shown = visitor.send(Server.digest.read_issue(listed.number)).contents
    Issue {
      number: shown.number,
      editor: shown.editor,
      stories: shown.stories.map(it => @story(it)),
    }
  })

  expect issues == @model.issues
  expect @mentions(visitor.send(Server.digest.open_stories())) == @model.open_stories()
  for story in issues.last()?.stories else [] {
    so_far = visitor.send(Server.digest.story_so_far(@ids[story.thread]))
    expect @mentions(so_far) == @model.mentions(story.thread)
  }
}

fn Trial.which(self, id: Str) -> Which {
  Which(@ids.find(id) else panic("no other thread was started"))
}

fn Trial.mentions(self, shown: [Mention]) -> List<(Int, Story)> {
  shown.map(it => (it.number, @story(it.story)))
}

fn Trial.story(self, shown: ShownStory) -> Story {
  Story {
    thread: @which(shown.thread_id),
    headline: shown.headline,
    line: shown.line,
    previous_issue: shown.previous_issue,
    is_follow_up: shown.is_follow_up,
    verdicts: [shown.verdict_before] + shown.changes.map(it => it.verdict),
  }
}

// ## The sequences

fn by_ed(actions: [Action]) -> List<Step> { actions.map(action => Step { person: :ed, action }) }

fn play_steps(steps: [Step]) {
  play(() => {
    var trial = Trial()
    for step in steps { trial.take_step(step) }
    trial.compare_digest()
  })
}

test "the server agrees with a plain model, whoever does what" (steps: List<Step>) {
  set_time_limit(5m)

  // Two threads are featured and five are picked, so that even a short sequence meets the limits.
  first_issue = by_ed([:pick(1), :pick(0), :write(0), :write(1), :preview, :publish])
  play_steps(first_issue + by_ed([:pick(4), :pick(3), :pick(2), :pick(1), :pick(0)]) + steps)
}

test "the server agrees with the model when a member reaches the day's 100 posts" {
  reply = Step { person: :bo, action: :reply(4) }
  three_hours = Step { person: :ed, action: :record(0, :resolved) }
  var steps = List.filled(99, reply), end = Model()
  for _ in 0..8 { steps.extend([three_hours, reply]) }
  expect steps.map(step => end.apply(step)).count(it => it == :too_many_posts) == 8
  play_steps(steps)
}

// Steps that are drawn blindly seldom get an issue out. These lean toward what people would do.
fn likely_step(edit rng: Rng, now: Model) -> Step {
  any_thread = Which(rng.below(model.thread_count))
  listed = rng.choice(now.lineup() + [any_thread]) else any_thread
  unwritten = now.lineup().first_where(it => not now.threads[it].is_line_current)
  verdict = Verdict.all[rng.below(Verdict.all.size)]
  (writing, finishing) = if unwritten is none { (2.0, 30.0) } else { (36.0, 4.0) }

  // A pick that has just become a follow-up may lose its place, and then be undone.
  is_at_risk = now.places.any(it => it == now.fresh and now.follow_ups().has(it))
  picking = if is_at_risk and now.picks().size < 6 { 300.0 } else { 12.0 }
  undoing = if is_at_risk { 30.0 } else { 2.0 }
  choices: List<(F64, Action)> = [
    (20.0, :reply(any_thread)),
    (5.0, :remove_last_post(any_thread)),
    (5.0, :record(any_thread, verdict)),
    (2.0, :record(listed, verdict)),
    (undoing, :undo(now.fresh else listed)),
    (1.0, :delete(listed)),
    (3.0, :take_down(listed)),
    (picking, :pick(any_thread)),
    (2.0, :take_out(listed)),
    (6.0, :move(listed, rng.choice(now.places))),
    (2.0, :move(listed, none)),
    (10.0, :open_desk),
    (writing, :write(unwritten else listed)),
    (finishing, :preview),
    (finishing, :publish),
  ]

  action = choices[rng.weighted(choices.map(it => it.0)) else panic("there are choices")].1
  person = match action {
    _ if rng.chance(0.1) => Person.all[rng.below(Person.all.size)]
    :reply(_) | :remove_last_post(_) => Person.all[rng.below(Person.all.size)]
    :record(which, _) | :undo(which) => now.threads[which].starter
    else => if rng.chance(0.7) { :ed } else { :flo }
  }

  Step { person, action }
}

const walk_count = 12

data Walk { steps: List<Step> = [], answers: Set<Answer> = Set(), end: Model = Model() }

fn long_walk(seed: Int) -> Walk {
  var rng = random.new(seed), walk = Walk {}
  for _ in 0..500 {
    step = likely_step(edit rng, walk.end)
    walk.answers.add(walk.end.apply(step))
    walk.steps.push(step)
  }

  walk
}

test "the server agrees with the model through many issues" {
  set_time_limit(5m)
  play_steps(long_walk(each(0..walk_count)).steps)
}

test "those long walks meet every refusal, delete threads, and publish full issues with follow-ups" {
  walks = List.filled_by(walk_count, long_walk)
  expect Answer.all.filter(answer => not walks.any(it => it.answers.has(answer)))
    == [:too_many_posts]  // which has a test of its own
  expect walks.all(it => it.end.issues.size >= 3)
  expect walks.any(it => it.end.threads.any(thread => thread.is_deleted))
  expect walks.any(it => it.end.issues.any(issue => {
    issue.stories.size > 6 and issue.stories.count(story => not story.is_follow_up) == 6
  }))
}
