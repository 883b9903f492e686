// What visitors read. Nothing here looks at any table but the published issues.
import calls
import ../share/verdicts { Change, Verdict }
import ./back_issues { has_story }
import ./issue { Issue, Story }
import ./state { State }

pub data ShownStory {
  key thread_id: Text,
  headline: Text,
  line: Text,
  previous_issue: Int?,
  is_follow_up: Bool,
  verdict_before: Verdict,
  changes: List<Change>,
  verdict: Verdict,
}

// The part of an issue that its editor approves.
pub data Contents {
  number: Int,
  title: Text,
  introduction: Text,
  editor: Text,
  stories: List<ShownStory>,
}

pub data ShownIssue { contents: Contents, published: Moment }

export query read_issue(db: State, number: Int) -> ShownIssue by anyone {
  claim succeeds == (db.issues.row(number) is not none)
  claim if succeeds { shows_saved_issue(db, number, result) }

  saved = db.issues.get(number) else fail calls.not_found("That issue hasn't been published.")
  shown_issue(number, saved)
}

export query latest(db: State) -> ShownIssue? by anyone {
  claim succeeds
    and if back_issues.are_numbered_from_one(db) { (result is none) == (db.issues.size() == 0) }
  claim if succeeds and result is some(shown) { shows_saved_issue(db, db.issues.size(), shown) }

  number = db.issues.size()
  shown_issue(number, try db.issues.get(number))
}

export query issue_count(db: State) -> Int by anyone { db.issues.size() }

pub data ListedIssue {
  key number: Int,
  title: Text,
  published: Moment,
  story_count: Int,
  follow_up_count: Int,
}

// Gives the newest first.
export query archive(db: State) -> List<ListedIssue> by anyone {
  claim succeeds and result.map(it => it.number) == db.issues.entries().map(it => it.0).reversed()
  claim if succeeds {
    every listed in result { lists_saved_issue(db, listed) }
  }

  db.issues.all().keys().reversed().map(number => {
    saved = db.issues.get(number) else panic("it's one of the keys")
    ListedIssue {
      number,
      title: saved.title,
      published: saved.published,
      story_count: saved.stories.size,
      follow_up_count: saved.stories.count(story => story.is_follow_up()),
    }
  })
}

// One issue's story about a thread.
pub data Mention { number: Int, published: Moment, story: ShownStory }

export query story_so_far(db: State, thread_id: Text) -> List<Mention> by anyone {
  claim succeeds == any number: Int { has_story(db, number, thread_id) }
  claim if succeeds { are_all_mentions(db, thread_id, result) }

  found = mentions(db, thread_id)
  if found.is_empty() {
    fail calls.not_found("The digest hasn't covered that story.")
  }

  found
}

// Gives the oldest first.
pub fn mentions(db: State, thread_id: Str) -> List<Mention> {
  claim are_all_mentions(db, thread_id, result)

  db.issues.all_with_key(it => it.thread, thread_id).to_list().map(((number, saved)) => {
    story =
      saved.stories.first_where(it => it.thread_id == thread_id) else panic("it's in the index")
    Mention { number, published: saved.published, story: shown_story(story) }
  })
}

const max_open_stories = 5

// The most recent stories that were still open when the digest last mentioned them.
export query open_stories(db: State) -> List<Mention> by anyone {
  claim succeeds and every mention in result { was_published(db, mention) }

  var found = List<Mention>(), passed = Set<Text>()
  for row in db.issues.all().reversed() {
    saved = row.value()
    for story in saved.stories {
      if story.verdict() == :open and not passed.has(story.thread_id) {
        found.push(Mention {
          number: row.key(),
          published: saved.published,
          story: shown_story(story),
        })

        if found.size == max_open_stories { return found }
      }

      passed.add(story.thread_id)
    }
  }

  found
}

fn shown_issue(number: Int, saved: Issue) -> ShownIssue {
  ShownIssue { contents: contents_of(number, saved), published: saved.published }
}

pub fn contents_of(number: Int, saved: Issue) -> Contents {
  Contents {
    number,
    title: saved.title,
    introduction: saved.introduction,
    editor: saved.editor,
    stories: saved.stories.map(shown_story),
  }
}

fn shown_story(story: Story) -> ShownStory {
  ShownStory {
    thread_id: story.thread_id,
    headline: story.headline,
    line: story.line,
    previous_issue: story.previous_issue,
    is_follow_up: story.is_follow_up(),
    verdict_before: story.verdict_before,
    changes: story.changes,
    verdict: story.verdict(),
  }
}

// ## What the claims mean

spec fn shows_saved_issue(db: State, number: Int, shown: ShownIssue) -> Bool {
  db.issues.row(number) is some(saved)
    and shown.published == saved.published
    and shown.contents.number == number
    and shows_issue(shown.contents, saved)
}

// Every story is there, in the same order.
pub spec fn shows_issue(shown: Contents, saved: Issue) -> Bool {
  (shown.title, shown.introduction, shown.editor) == (saved.title, saved.introduction, saved.editor)
    and shown.stories.size == saved.stories.size
    and every i in 0..saved.stories.size { shows_story(shown.stories[i], saved.stories[i]) }
}

spec fn shows_story(shown: ShownStory, saved: Story) -> Bool {
  count = saved.changes.size
  (shown.thread_id, shown.headline, shown.line) == (saved.thread_id, saved.headline, saved.line)
    and shown.previous_issue == saved.previous_issue
    and shown.is_follow_up == (saved.previous_issue is not none and count > 0)
    and shown.verdict_before == saved.verdict_before
    and shown.changes == saved.changes
    and shown.verdict
      == if count > 0 { saved.changes[count - 1].verdict } else { saved.verdict_before }
}

spec fn lists_saved_issue(db: State, listed: ListedIssue) -> Bool {
  db.issues.row(listed.number) is some(saved)
    and (listed.title, listed.published) == (saved.title, saved.published)
    and listed.story_count == saved.stories.size
}

// There's one for each issue that has the thread, oldest first, and each is as it was published.
spec fn are_all_mentions(db: State, thread_id: Str, found: [Mention]) -> Bool {
  (every number: Int {
    if has_story(db, number, thread_id) { found.any(it => it.number == number) }
  })
    and (every i in 1..found.size { found[i - 1].number < found[i].number })
    and every mention in found {
      mention.story.thread_id == thread_id and was_published(db, mention)
    }
}

spec fn was_published(db: State, mention: Mention) -> Bool {
  db.issues.row(mention.number) is some(saved)
    and mention.published == saved.published
    and any story in saved.stories { shows_story(mention.story, story) }
}
