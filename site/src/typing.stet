// What has been typed at the desk and not saved. The browser keeps it under these names, which
// begin with a slash so that they mean the same at the preview.
import drafts
import ../../src/desk { Desk, Entry }

pub fn heading_name(number: Int) -> Text { "/desk#heading {number}" }

// Typing outlives its form, so it's kept under the thread's `outcome_steps` from when it began.
pub fn story_name(number: Int, entry: Entry, outcome_steps: Int) -> Text {
  "/desk#line {number} {entry.thread_id} {outcome_steps}"
}

pub fn is_in_heading(number: Int) -> Bool { drafts.exists(heading_name(number)) }

pub fn is_in_story(number: Int, entry: Entry) -> Bool {
  outcome_steps_when_typed(number, entry) is not none
}

// This is none if nothing has been typed.
pub fn outcome_steps_when_typed(number: Int, entry: Entry) -> Int? {
  for steps in 0..=entry.outcome_steps {
    if drafts.exists(story_name(number, entry, steps)) { return steps }
  }

  none
}

// Names each part of the issue that has typing in it.
pub fn obstacles(next: Desk) -> List<Text> {
  var found = (next.follow_ups + next.picks)
    .filter(entry => is_in_story(next.number, entry))
    .map(entry => "“{entry.title}” has unsaved changes.")
  if is_in_heading(next.number) {
    found.push("The issue's title or introduction has unsaved changes.")
  }

  found
}
