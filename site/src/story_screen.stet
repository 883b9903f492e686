// All that the digest has said about one thread, from issue to issue.
import locale
import ../../src/digest
import ./issue_view { Standing }
import ./layout { Column }
import ./subscribe_form { SubscribeForm }

view StoryScreen(id: Text) at "/stories/{id}" in Column {
  live mentions = await Server.digest.story_so_far(id)

  <title>"The story so far · The Follow-Up"</title>
  <div class="stack story-so-far">
    <hgroup>
      <h1>"The story so far"</h1>
      <p>"Mentioned in {@mentions.size.with_noun("issue", "issues")}"</p>
    </hgroup>
    <ol class="timeline">
      for mention in @mentions key mention.number {
        <li>
          <a class="kicker" href="/issues/{mention.number}">
            "No. {mention.number} · {locale.moment_date(mention.published, :long)}"
          </a>
          <h2 class="headline">{mention.story.headline}</h2>
          <p class="story-line">{mention.story.line}</p>
          <Standing story={mention.story}/>
        </li>
      }
      <li class="muted">"If its outcome changes, the next issue will say so."</li>
    </ol>
    <SubscribeForm topic={:story(id)}/>
    <p><a class="button" href="/threads/{id}">"Read the thread in the forum"</a></p>
  </div>
}
