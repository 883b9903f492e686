// The issues, which anyone may read.
import locale
import ../../src/digest { ListedIssue, Mention }
import ./issue_view { IssueView }
import ./layout { Column, Shell }
import ./subscribe_form { SubscribeForm }

view FrontPage() at "/" in Shell {
  live latest = await Server.digest.latest()
  live open_stories = await Server.digest.open_stories()

  <div class="with-sidebar">
    if @latest is some(issue) {
      <div class="stack">
        <IssueView contents={issue.contents} published={issue.published}/>
        <Neighbors number={issue.contents.number} issue_count={issue.contents.number}/>
      </div>
    } else {
      <div class="empty">
        <h1>"The first issue is still to come"</h1>
        <p>"It will be here as soon as an editor publishes it."</p>
      </div>
    }
    <aside class="stack">
      <section class="card stack">
        <h2 class="kicker">"Our promise"</h2>
        <p class="story-line">
          "You don't have to follow the forum. If we mention a thread and its outcome changes, the next issue tells you."
        </p>
        <a href="/forum">"Go to the forum"</a>
      </section>
      <SubscribeForm topic={:every_issue}/>
      if not @open_stories.is_empty() { <OpenStories mentions={@open_stories}/> }
    </aside>
  </div>
}

view OpenStories(mentions: List<Mention>) {
  <section class="card stack open-stories">
    <h2 class="kicker">"Still waiting to hear"</h2>
    for mention in mentions key mention.story.thread_id {
      <div class="captioned">
        <a class="thread-title" href="/stories/{mention.story.thread_id}">
          {mention.story.headline}
        </a>
        <small class="muted">"Last mentioned in No. {mention.number}"</small>
      </div>
    }
  </section>
}

view IssueScreen(number: Int) at "/issues/{number}" in Column {
  live issue = await Server.digest.read_issue(number)
  live issue_count = await Server.digest.issue_count()

  <title>"No. {number}: {@issue.contents.title} · The Follow-Up"</title>
  <IssueView contents={@issue.contents} published={@issue.published}/>
  <Neighbors number={number} issue_count={@issue_count}/>
  <SubscribeForm topic={:every_issue}/>
}

view Neighbors(number: Int, issue_count: Int) {
  <nav class="row" aria-label="Other issues">
    if number > 1 {
      <a class="button" href="/issues/{number - 1}">"← No. {number - 1}"</a>
    }
    if number < issue_count {
      <a class="button end" href="/issues/{number + 1}">"No. {number + 1} →"</a>
    }
  </nav>
}

view ArchiveScreen() at "/issues" in Column {
  live issues = await Server.digest.archive()

  <title>"Past issues · The Follow-Up"</title>
  <hgroup>
    <h1>"Past issues"</h1>
    <p>"Each is exactly as it was published."</p>
  </hgroup>
  if @issues.is_empty() { <p class="empty">"Nothing has been published yet."</p> }
  <ul class="list">
    for issue in @issues { <IssueRow issue={issue}/> }
  </ul>
}

view IssueRow(issue: ListedIssue) {
  <li>
    <div>
      <a class="thread-title" href="/issues/{issue.number}">"No. {issue.number}: {issue.title}"</a>
      <small>
        "{locale.moment_date(issue.published, :long)} · {issue.story_count.with_noun("story", "stories")}"
      </small>
    </div>
    if issue.follow_up_count > 0 {
      <span class="badge primary">
        {issue.follow_up_count.with_noun("follow-up", "follow-ups")}
      </span>
    }
  </li>
}
