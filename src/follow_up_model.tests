// Plays generated steps against the server and a small plain model of follow-ups, which keeps a
// list of what's owed where the server keeps counts. With one person and three threads, even a
// short sequence publishes often. The model in model.tests has more people, threads and steps.
import calls { Seen }
import server/scenarios { wait }
import ../share/verdicts { Verdict }
import ./account { signed_in }
import ./digest { Contents }
import ./drafting { add_pick, desk_of }
import ./main { play }
import ./outcomes { record_outcome }
import ./people { editor }
import ./publishing { prepare, summary }
import ./threads { started }

type Which = Int where 0 <= it <= 2
type Step = change(Which) | pick(Which) | take_out(Which) | preview | publish | preview_and_publish

data ModelThread {
  title: Text,
  changes: Int = 0,
  last_printed: Verdict? = none,
  owed: List<Verdict> = [],
}

fn ModelThread.verdict(self) -> Verdict { Verdict.all[@changes % Verdict.all.size] }

data Model { threads: List<ModelThread>, picks: List<Int> = [], issues: Int = 0 }

fn Model.order(self) -> List<Int> {
  [0, 1, 2].filter(i => not @threads[i].owed.is_empty()) + @picks
}

// An editor may publish only if this is as it was when they looked.
fn Model.state(self) -> (Int, List<ModelThread>) { (@issues, @order().map(i => @threads[i])) }

fn Model.change(edit self, which: Which) {
  edit thread = @threads[which]
  thread.changes += 1
  if thread.last_printed is none { return }
  thread.owed.push(thread.verdict())
  @picks.retain(i => i != which)
}

// Returns the issue's summary.
fn Model.publish(edit self) -> List<Text> {
  var stories = List<Text>()
  for i in @order() {
    edit thread = @threads[i]
    var story = copy thread.title
    if thread.last_printed is some(verdict) and not thread.owed.is_empty() {
      story.add(": {verdict.name}")
      for change in thread.owed { story.add(" > {change.name}") }
    }

    stories.push(story)
    thread.last_printed = thread.verdict()
    thread.owed.clear()
  }

  @picks.clear()
  @issues += 1
  stories
}

test "the server publishes just the issues that a plain model does" (steps: List<Step>)
    with scenarios {
  set_time_limit(5m)
  play(() => {
    var ed = editor("ed")
    var model = Model { threads: ["A", "B", "C"].map(title => ModelThread { title }) }
    ids = model.threads.map(thread => started(ed, thread.title))
    var seen: Seen<Contents>? = none, seen_state = model.state()

    // Two of the threads are featured at once, so that even a short sequence has follow-ups.
    opening: List<Step> = [:pick(1), :pick(0), :preview_and_publish]
    for step in opening + steps {
      match step {
        :change(i) => {
          wait(3h)              // to stay within the daily limit
          ed = signed_in("ed")  // since a long sequence outlasts a session
          model.change(i)
          record_outcome(ed, ids[i], model.threads[i].verdict())
        }
        :pick(i) => {
          add_pick(ed, ids[i])
          if not model.order().has(i) { model.picks.push(i) }
        }
        :take_out(i) => {
          reply = ed.post_call(Server.drafting.take_out(model.issues + 1, ids[i]))
          expect (reply.status() == 200) == model.threads[i].owed.is_empty()
          model.picks.retain(other => other != i)
        }
        else => {}
      }

      if step is :preview | :preview_and_publish and not model.order().is_empty() {
        (seen, seen_state) = (some(prepare(ed)), model.state())
      }

      if step is :publish | :preview_and_publish and seen is some(contents) {
        is_published = ed.post_call(Server.publishing.publish(contents)).status() == 200
        expect is_published == (seen_state == model.state())
        if is_published {
          printed = ed.send(Server.digest.read_issue(model.issues + 1))
          expected = model.publish()
          expect summary(printed.contents) == expected
        }
      }

      desk = desk_of(ed)
      expect (desk.follow_ups + desk.picks).map(it => it.thread_id)
        == model.order().map(i => ids[i])
    }
  })
}
