// What visitors read. Nothing here looks at any table but the published issues.
import calls
import ../share/verdicts { Change, Verdict }
import ./issue { Issue, Story }
import ./state { State }

pub data ShownStory {
  key thread_id: Text,
  headline: Text,
  line: Text,
  previous_issue: Int?,
  is_follow_up: Bool,
  verdict_before: Verdict,
  changes: List<Change>,
  verdict: Verdict,
}

// The part of an issue that its editor approves.
pub data Contents {
  number: Int,
  title: Text,
  introduction: Text,
  editor: Text,
  stories: List<ShownStory>,
}

pub data ShownIssue { contents: Contents, published: Moment }

export query read_issue(db: State, number: Int) -> ShownIssue by anyone {
  saved = db.issues.get(number) else fail calls.not_found("That issue hasn't been published.")
  shown_issue(number, saved)
}

export query latest(db: State) -> ShownIssue? by anyone {
  number = db.issues.size()
  shown_issue(number, try db.issues.get(number))
}

export query issue_count(db: State) -> Int by anyone { db.issues.size() }

pub data ListedIssue {
  key number: Int,
  title: Text,
  published: Moment,
  story_count: Int,
  follow_up_count: Int,
}

// Gives the newest first.
export query archive(db: State) -> List<ListedIssue> by anyone {
  db.issues.all().reversed().map(row => {
    saved = row.value()
    ListedIssue {
      number: row.key(),
      title: saved.title,
      published: saved.published,
      story_count: saved.stories.size,
      follow_up_count: saved.stories.count(story => story.is_follow_up()),
    }
  })
}

// One issue's story about a thread.
pub data Mention { number: Int, published: Moment, story: ShownStory }

export query story_so_far(db: State, thread_id: Text) -> List<Mention> by anyone {
  found = mentions(db, thread_id)
  if found.is_empty() {
    fail calls.not_found("The digest hasn't covered that story.")
  }

  found
}

// Gives the oldest first.
pub fn mentions(db: State, thread_id: Str) -> List<Mention> {
  db.issues.all_with_key(it => it.thread, thread_id).to_list().map(((number, saved)) => {
    story =
      saved.stories.first_where(it => it.thread_id == thread_id) else panic("it's in the index")
    Mention { number, published: saved.published, story: shown_story(story) }
  })
}

const max_open_stories = 5

// The most recent stories that were still open when the digest last mentioned them.
export query open_stories(db: State) -> List<Mention> by anyone {
  var found = List<Mention>(), passed = Set<Text>()
  for row in db.issues.all().reversed() {
    saved = row.value()
    for story in saved.stories {
      if story.verdict() == :open and not passed.has(story.thread_id) {
        found.push(Mention {
          number: row.key(),
          published: saved.published,
          story: shown_story(story),
        })

        if found.size == max_open_stories { return found }
      }

      passed.add(story.thread_id)
    }
  }

  found
}

fn shown_issue(number: Int, saved: Issue) -> ShownIssue {
  ShownIssue { contents: contents_of(number, saved), published: saved.published }
}

pub fn contents_of(number: Int, saved: Issue) -> Contents {
  Contents {
    number,
    title: saved.title,
    introduction: saved.introduction,
    editor: saved.editor,
    stories: saved.stories.map(shown_story),
  }
}

fn shown_story(story: Story) -> ShownStory {
  ShownStory {
    thread_id: story.thread_id,
    headline: story.headline,
    line: story.line,
    previous_issue: story.previous_issue,
    is_follow_up: story.is_follow_up(),
    verdict_before: story.verdict_before,
    changes: story.changes,
    verdict: story.verdict(),
  }
}
