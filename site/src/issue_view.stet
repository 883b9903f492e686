// An issue as its readers see it. The editor's preview draws the same view.
import icons { Icon }
import locale
import ../../src/digest { Contents, ShownStory }
import ./verdict_views { VerdictBadge }

// `published` is none in a preview.
pub view IssueView(contents: Contents, published: Moment?) {
  <article class="issue">
    <div class="dateline">
      <strong>"No. {contents.number}"</strong>
      <span>
        if published is some(moment) {
          {locale.moment_date(moment, :full)}
        } else {
          "Not published yet"
        }
      </span>
    </div>
    <h1>{contents.title}</h1>
    if not contents.introduction.is_blank() {
      <p class="introduction typed">{contents.introduction}</p>
    }
    <p class="muted edited-by">"Edited by {contents.editor}"</p>
    <StoryGroup
      label="How it turned out"
      stories={contents.stories.filter(it => it.is_follow_up)}
      class="follow-ups"
    />
    <StoryGroup
      label="From the forum"
      stories={contents.stories.filter(it => not it.is_follow_up)}
      class="picks"
    />
  </article>
}

view StoryGroup(label: Str, stories: List<ShownStory>, ...section) {
  if stories.is_empty() { return }

  <section ...>
    <h2 class="kicker">{label}</h2>
    for story in stories {
      <div class="story">
        <h3 class="headline"><a href="/stories/{story.thread_id}">{story.headline}</a></h3>
        <p class="story-line">{story.line}</p>
        <Standing story={story}/>
      </div>
    }
  </section>
}

// Where a story stands. For a follow-up, that's what readers were last told and each change since.
pub view Standing(story: ShownStory) {
  <div class="row standing">
    if story.is_follow_up and story.previous_issue is some(number) {
      <a href="/issues/{number}">"{story.verdict_before.past} in No. {number}"</a>
      for i, change in story.changes key i {
        <span class="row change">
          <Icon name={icons.arrow_right}/>
          <VerdictBadge verdict={change.verdict}/>
          <time>{locale.moment_date(change.recorded, :month_and_day)}</time>
        </span>
      }
    } else {
      <VerdictBadge verdict={story.verdict}/>
      if story.previous_issue is some(number) {
        <a href="/issues/{number}">"No change since No. {number}"</a>
      }
    }
  </div>
}
