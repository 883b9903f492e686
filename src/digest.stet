// What visitors read. Nothing here looks at any table but the published issues.
import calls
import ../share/verdicts { Change, Verdict }
import ./issue { Issue, Story }
import ./state { State }

pub data ShownStory {
  key thread_id: Text,
  headline: Text,
  line: Text,
  previous_issue: Int?,
  is_follow_up: Bool,
  verdict_before: Verdict,
  changes: List<Change>,
  verdict: Verdict,
}

// The part of an issue that its editor approves.
pub data Contents {
  number: Int,
  title: Text,
  introduction: Text,
  editor: Text,
  stories: List<ShownStory>,
}

pub data ShownIssue { contents: Contents, published: Moment }

export query read_issue(db: State, number: Int) -> ShownIssue by anyone {
  saved = db.issues.get(number) else fail calls.not_found("That issue hasn't been published.")
  ShownIssue { contents: contents_of(number, saved), published: saved.published }
}

pub fn contents_of(number: Int, saved: Issue) -> Contents {
  Contents {
    number,
    title: saved.title,
    introduction: saved.introduction,
    editor: saved.editor,
    stories: saved.stories.map(shown_story),
  }
}

fn shown_story(story: Story) -> ShownStory {
  ShownStory {
    thread_id: story.thread_id,
    headline: story.headline,
    line: story.line,
    previous_issue: story.previous_issue,
    is_follow_up: story.previous_issue is not none and not story.changes.is_empty(),
    verdict_before: story.verdict_before,
    changes: story.changes,
    verdict: story.changes.last()?.verdict else story.verdict_before,
  }
}
