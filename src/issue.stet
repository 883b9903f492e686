// A published issue. It has its own copy of all that it shows, so nothing that happens in the forum
// afterward can change it.
import server/store
import ../share/limits { max_line_length }
import ../share/verdicts { Change, Verdict }
import ../share/writing
import ./state { Title }

pub type Introduction = Text
  where it.char_count() <= 600, "Keep the introduction to 600 characters."

pub type Line = Text
  where writing.fits(it, max_line_length), "Write a line of up to 300 characters."

pub data Story {
  thread_id: Text,
  headline: Title,
  line: Line,
  previous_issue: Int?,     // the last one to mention the thread before this
  verdict_before: Verdict,  // what the thread's verdict was before `changes`
  changes: List<Change>,    // those that no earlier issue had reported, oldest first
}

pub fn Story.is_follow_up(self) -> Bool { @previous_issue is not none and not @changes.is_empty() }

pub fn Story.verdict(self) -> Verdict { @changes.last()?.verdict else @verdict_before }

pub data Issue {
  title: Title,
  introduction: Introduction,
  editor: Text,  // their name
  published: Moment,
  stories: List<Story>,
}

pub data IssueIndexes { thread: store.Index<Text> }

pub IssueIndexes is store.Indexes<Int, Issue> {
  fn add_keys(edit self, _number: Int, issue: Issue) {
    claim every id: Text {
      @thread.has(id) == ((old @thread).has(id) or issue.stories.any(it => it.thread_id == id))
    }

    for story in issue.stories { @thread.add(story.thread_id) }
  }
}
