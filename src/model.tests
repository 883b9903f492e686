// A plain model of the forum and the digest, written from NOTES.md. It keeps lists and flags where
// the server keeps counts, and shares no code or limits with it. sequences.tests compares the two.
import ../share/verdicts { Verdict }

pub type Person = ed | flo | ann | bo

pub fn Person.is_editor(self) -> Bool { self is :ed | :flo }

// A thread, by the order in which they were started. There are more than can be suggested.
pub const thread_count = 10
pub type Which = Int where 0 <= it < thread_count

pub type Action =
  | reply(Which)
  | remove_last_post(Which)
  | record(Which, Verdict)  // three hours after the last step
  | undo(Which)
  | delete(Which)
  | take_down(Which)  // its title, and its latest note if it has one
  | pick(Which)
  | take_out(Which)
  | move(Which, ahead_of: Which?)
  | open_desk
  | write(Which)  // from the desk as this person last opened it
  | preview
  | publish  // what this person last previewed

pub data Step { person: Person, action: Action }

// `words` are in the server's message.
pub table Answer  | words: Str {
  done            | "Done"
  not_an_editor   | "permission"
  may_not_delete  | "Only an editor can delete"
  not_the_starter | "Only the person who started"
  not_the_author  | "Only its author or an editor"
  no_thread       | "That thread isn't here"
  no_post         | "That post has been removed"
  too_many_posts  | "100 posts in 24 hours"
  already_open    | "already open"
  no_outcome      | "no outcome to undo"
  too_late        | "within an hour"
  reported        | "has reported this outcome"
  featured        | "has been in the digest"
  full            | "already has 6 picks"
  owed            | "has to stay in"
  not_a_pick      | "no longer among the picks"
  not_in_issue    | "no longer in this issue"
  unseen_outcome  | "Its outcome has just changed"
  already_out     | "has already been published"
  no_follow_up    | "needs its follow-up"
  no_line         | "needs a line"
  old_line        | "newer outcome than its line"
  undone_line     | "undone since its line was saved"
  too_many_picks  | "and room for 6"
  no_stories      | "needs at least one story"
  old_preview     | "has changed since you read it"
}

pub data Story {
  thread: Which,
  headline: Text,
  line: Text,
  previous_issue: Int?,
  is_follow_up: Bool,
  verdicts: List<Verdict>,  // the one that readers last saw, and then each change
}

pub data Issue { number: Int, editor: Text, stories: List<Story> }

data Post { author: Person, time: Int }

pub data Thread {
  starter: Person,
  posts: List<Post>,
  is_deleted: Bool = false,
  outcomes: List<Verdict> = [],
  was_undone: Bool = false,  // since the last one was recorded
  unreported: List<Verdict> = [],
  seen_by: List<Person> = Person.all,  // who has been shown its latest outcome
  line_time: Int? = none,
  is_line_current: Bool = false,
}

pub data Model {
  threads: List<Thread>,
  time: Int = thread_count,  // It goes up with each step, and makes each text different.
  hour: Int = 0,
  replies: List<(Person, Int)> = [],  // each one's author and hour, even if it was removed
  last_issue_time: Int = -1,
  fresh: Which? = none,      // the thread with an outcome that's less than an hour old
  places: List<Which> = [],  // including picks that have been deleted, or become follow-ups
  issues: List<Issue> = [],
  previews: Map<Person, Issue> = Map(),
}

pub fn Model.new() -> Model {
  Model {
    threads: List.filled_by(thread_count, time => {
      starter = Person.all[time % Person.all.size]
      Thread { starter, posts: [Post { author: starter, time }] }
    }),
  }
}

fn all_threads() -> List<Which> { List.filled_by(thread_count, which => Which(which)) }

pub fn headline_at(time: Int) -> Text { "Headline {time}" }

pub fn line_at(time: Int) -> Text { "Line {time}." }

// ## What people see

// Gives each story about the thread with its issue's number, oldest first.
pub fn Model.mentions(self, which: Which) -> List<(Int, Story)> {
  @issues.flat_map(
    issue => issue.stories.filter(it => it.thread == which).map(it => (issue.number, it))
  )
}

pub fn Model.open_stories(self) -> List<(Int, Story)> {
  newest_first = @issues.reversed().flat_map(issue => issue.stories.map(it => (issue.number, it)))
  var open = newest_first.filter(((number, story)) => {
    story.verdicts.last() == :open and @mentions(story.thread).last()?.0 == number
  })

  open.truncate(5)
  open
}

pub fn Model.follow_ups(self) -> List<Which> {
  all_threads()
    .filter(it => not @threads[it].unreported.is_empty() and not @mentions(it).is_empty())
}

pub fn Model.picks(self) -> List<Which> {
  @places.filter(it => not @threads[it].is_deleted and not @follow_ups().has(it))
}

pub fn Model.lineup(self) -> List<Which> { @follow_ups() + @picks() }

pub data Suggestion { thread: Which, people: Int, posts: Int }

pub fn Model.suggestions(self) -> List<Suggestion> {
  var found = List<Suggestion>()
  for thread in all_threads() {
    recent = @threads[thread].posts.filter(it => it.time > @last_issue_time)
    if recent.is_empty() or @lineup().has(thread) { continue }
    people = Person.all.count(person => recent.any(it => it.author == person))
    found.push(Suggestion { thread, people, posts: recent.size })
  }

  found.sort_by(it => (-it.people, -(@threads[it.thread].posts.last()?.time else 0)))
  found.truncate(8)
  found
}

fn Model.obstacle(self) -> Answer? {
  if @picks().size > 6 { return :too_many_picks }
  for which in @lineup() {
    if @threads[which].line_time is none {
      return if @picks().has(which) { :no_line } else { :no_follow_up }
    }

    if not @threads[which].is_line_current {
      return if @threads[which].was_undone { :undone_line } else { :old_line }
    }
  }

  if @lineup().is_empty() { :no_stories } else { none }
}

fn Model.next_issue(self, editor: Person) -> Issue {
  stories = @lineup().map(thread => {
    time = @threads[thread].line_time else panic("a missing line is an obstacle")
    last = copy @mentions(thread).last()
    Story {
      thread,
      headline: headline_at(time),
      line: line_at(time),
      previous_issue: last?.0,
      is_follow_up: not @picks().has(thread),
      verdicts: [last?.1.verdicts.last() else Verdict.open] + @threads[thread].unreported,
    }
  })

  Issue { number: @issues.size + 1, editor: editor.name, stories }
}

// ## What people do

pub fn Model.apply(edit self, step: Step) -> Answer {
  @time += 1
  person = step.person
  match step.action {
    :reply(which) => @reply(person, which)
    :remove_last_post(which) => @remove_last_post(person, which)
    :record(which, verdict) => @record(person, which, verdict)
    :undo(which) => @undo(person, which)
    :delete(_) if not person.is_editor() => :may_not_delete
    _ if not person.is_editor() => :not_an_editor
    :delete(which) => @delete(which)
    :take_down(which) => if @threads[which].is_deleted { :no_thread } else { :done }
    :pick(which) => @pick(which)
    :take_out(which) => @take_out(which)
    :move(which, ahead_of) => @move(which, ahead_of)
    :open_desk => @open_desk(person)
    :write(which) => @write(person, which)
    :preview => @preview(person)
    :publish => @publish(person)
  }
}

fn Model.reply(edit self, author: Person, which: Which) -> Answer {
  if @threads[which].is_deleted { return :no_thread }
  first_posts = if @hour < 24 { @threads.count(it => it.starter == author) } else { 0 }
  written = first_posts + @replies.count(((person, hour)) => person == author and @hour - hour < 24)
  if written >= 100 and not author.is_editor() { return :too_many_posts }
  @replies.push((author, @hour))
  @threads[which].posts.push(Post { author, time: @time })
  :done
}

fn Model.remove_last_post(edit self, person: Person, which: Which) -> Answer {
  if @threads[which].is_deleted { return :no_thread }
  author = @threads[which].posts.last()?.author else return :no_post
  if person != author and not person.is_editor() { return :not_the_author }
  _ = @threads[which].posts.pop()
  :done
}

fn Model.record(edit self, person: Person, which: Which, verdict: Verdict) -> Answer {
  @hour += 3
  @fresh = none
  edit thread = @threads[which]
  if thread.is_deleted { return :no_thread }
  if person != thread.starter { return :not_the_starter }
  if verdict == :open and thread.outcomes.is_empty() { return :already_open }
  thread.outcomes.push(verdict)
  thread.was_undone = false
  thread.unreported.push(verdict)
  thread.seen_by.clear()
  thread.is_line_current = false
  @fresh = which
  :done
}

fn Model.undo(edit self, person: Person, which: Which) -> Answer {
  edit thread = @threads[which]
  if thread.is_deleted { return :no_thread }
  if person != thread.starter { return :not_the_starter }
  if thread.outcomes.is_empty() { return :no_outcome }
  if @fresh != which { return :too_late }
  if thread.unreported.pop() is none { return :reported }
  _ = thread.outcomes.pop()
  thread.was_undone = true
  thread.seen_by.clear()
  thread.is_line_current = false
  @fresh = none
  :done
}

fn Model.delete(edit self, which: Which) -> Answer {
  if @threads[which].is_deleted { return :no_thread }
  if not @mentions(which).is_empty() { return :featured }
  @threads[which].is_deleted = true
  @threads[which].posts.clear()
  :done
}

fn Model.pick(edit self, which: Which) -> Answer {
  if @threads[which].is_deleted { return :no_thread }
  if @lineup().has(which) { return :done }
  if @picks().size >= 6 { return :full }
  @places.push(which)
  :done
}

fn Model.take_out(edit self, which: Which) -> Answer {
  if @follow_ups().has(which) { return :owed }
  @places.retain(it => it != which)
  :done
}

fn Model.move(edit self, which: Which, ahead_of: Which?) -> Answer {
  if not @picks().has(which) { return :not_a_pick }
  if ahead_of == which { return :done }
  @places.retain(it => it != which)
  @places.insert(@places.find_where(it => it == ahead_of) else @places.size, which)
  :done
}

fn Model.open_desk(edit self, editor: Person) -> Answer {
  for which in @lineup() { @threads[which].seen_by.push(editor) }
  :done
}

fn Model.write(edit self, editor: Person, which: Which) -> Answer {
  if not @lineup().has(which) { return :not_in_issue }
  if not @threads[which].seen_by.has(editor) { return :unseen_outcome }
  @threads[which].line_time = @time
  @threads[which].is_line_current = true
  :done
}

fn Model.preview(edit self, editor: Person) -> Answer {
  if @obstacle() is some(obstacle) { return obstacle }
  @previews[editor] = @next_issue(editor)
  :done
}

fn Model.publish(edit self, editor: Person) -> Answer {
  if @previews.get(editor) is some(seen) and seen.number <= @issues.size { return :already_out }
  if @obstacle() is some(obstacle) { return obstacle }
  issue = @next_issue(editor)
  if @previews.get(editor) != issue { return :old_preview }
  for story in issue.stories { @threads[story.thread].unreported.clear() }
  for edit thread in @threads {
    thread.line_time = none
    thread.is_line_current = false
  }

  @issues.push(issue)
  @places.clear()
  @last_issue_time = @time
  :done
}
