// The words of each mail to a reader. They're plain text, so nothing in them is taken for markup.
import time
import ./digest { ShownIssue, ShownStory }
import ./subscribing { ShownTopic }

pub data Letter { subject: Text, text: Text }

// A browser doesn't send what follows the # to any server, so the code stays out of access logs.
// The link names its story, so that the page can offer it again once the request is forgotten.
pub fn confirmation(site_url: Href, wanted: ShownTopic, code: Str) -> Letter {
  link: Href = match wanted.topic {
    :every_issue => "{site_url}/confirm#{code}"
    :story(id) => "{site_url}/confirm?story={id}#{code}"
  }

  what = if wanted.headline is some(headline) {
    "The Follow-Up's follow-ups of “{headline}”"
  } else {
    "every issue of The Follow-Up"
  }

  Letter {
    subject: "Confirm your request to The Follow-Up",
    text: """
      {link}

      To get {what} by email, open that link and press Confirm. It works for 24 hours after you asked.

      If you didn't ask, ignore this email.

      """,
  }
}

// This ends every mail.
pub fn footer(site_url: Href, stop_code: Str) -> Text {
  link: Href = "{site_url}/stop#{stop_code}"
  "\nTo see what this address gets, or to stop any of it, open this private link:\n{link}\n"
}

pub fn whole_issue(site_url: Href, issue: ShownIssue) -> Letter {
  contents = issue.contents
  var opening = List<Text>()
  if not contents.introduction.is_blank() { opening.push(contents.introduction) }
  opening.push("Edited by {contents.editor}")
  about_issue(site_url, issue, opening, contents.stories)
}

pub fn part_of_issue(site_url: Href, issue: ShownIssue, stories: [ShownStory]) -> Letter {
  about_issue(site_url, issue, ["Here's the news of the stories that you follow."], stories)
}

// This follows site/src/issue_view.stet.
fn about_issue(
  site_url: Href,
  issue: ShownIssue,
  opening: [Text],
  stories: [ShownStory],
) -> Letter {
  subject = on_one_line("No. {issue.contents.number}: {issue.contents.title}")
  link: Href = "{site_url}/issues/{issue.contents.number}"
  var paragraphs: List<Text> = ["{subject}\n{full_date(issue.published)}"]
  paragraphs.extend(opening)
  paragraphs.extend(group(site_url, "How it turned out", stories.filter(it => it.is_follow_up)))
  paragraphs.extend(group(site_url, "From the forum", stories.filter(it => not it.is_follow_up)))
  paragraphs.push("Read this issue on the site:\n{link}")
  Letter { subject, text: paragraphs.join("\n\n") + "\n" }
}

fn group(site_url: Href, label: Str, stories: [ShownStory]) -> List<Text> {
  if stories.is_empty() { return [] }
  var paragraphs: List<Text> = ["== {label} =="]
  for story in stories {
    link: Href = "{site_url}/stories/{story.thread_id}"
    paragraphs.push("{story.headline}\n{story.line}\n{standing(story)}\n{link}")
  }

  paragraphs
}

fn standing(story: ShownStory) -> Text {
  number = story.previous_issue else return story.verdict.label
  if not story.is_follow_up {
    return "{story.verdict.label} · No change since No. {number}"
  }

  changes = story.changes.map(it => " → {it.verdict.label}, {month_and_day(it.recorded)}")
  "{story.verdict_before.past} in No. {number}{changes.join("")}"
}

// These are the characters that Unicode says end a line.
fn on_one_line(text: Str) -> Text {
  var line = ""
  for character in text.replace("\r\n", "\n").chars {
    ends_line = character is '\n'..='\r' | '\u{85}' | '\u{2028}' | '\u{2029}'
    line.push_char(if ends_line { ' ' } else { character })
  }

  line
}

const weekdays: [Str] = [
  "Monday", "Tuesday", "Wednesday", "Thursday", "Friday", "Saturday", "Sunday",
]

// Both kinds of date are in UTC.
fn full_date(moment: Moment) -> Text {
  date = time.date(moment)
  "{weekdays[date.weekday() - 1]}, {time.month_names[date.month - 1]} {date.day}, {date.year}"
}

fn month_and_day(moment: Moment) -> Text {
  date = time.date(moment)
  "{time.month_names[date.month - 1].first_bytes(3)} {date.day}"
}
