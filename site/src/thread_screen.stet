// One thread.
import router
import extra/data_table/pagination { Pagination }
import ../../src/account
import ../../src/posts
import ../../src/threads { ShownThread }
import ./layout { Shell }
import ./outcome_panel { OutcomePanel }
import ./post_views { PostView, ReplyForm }
import ./thread_header { ThreadHeader }

view ThreadScreen(id: Text, edit page: Int = 1) at "/threads/{id}" in Shell {
  live thread = await Server.threads.one(id)
  live shown = await Server.posts.page(id, @page)
  live editor_ids = await Server.account.editor_ids()

  <title>"{@thread.title} · The Follow-Up"</title>
  <ThreadHeader thread={@thread}/>
  <div class="with-sidebar">
    <div class="stack">
      for post in @shown.posts {
        <PostView thread_id={id} post={post} is_by_editor={@editor_ids.has(post.author_id)}/>
      }
      if @shown.page_count > 1 {
        <Pagination
          page={@shown.number}
          page_count={@shown.page_count}
          on.change={router.push("/threads/{id}?page={value}")}
        />
      }
      <ReplyForm thread_id={id} on.sent={@page = value}/>
    </div>
    <aside class="stack">
      <OutcomePanel thread={@thread}/>
      <DigestPanel thread={@thread}/>
    </aside>
  </div>
}

// What the digest last said about the thread, and whether it owes readers more.
view DigestPanel(thread: ShownThread) {
  latest = thread.mentions.last() else return

  <section class="card stack in-digest">
    <h2 class="kicker">"In the digest, No. {latest.number}"</h2>
    <p class="story-line">"“{latest.story.line}”"</p>
    <p class="muted">
      if thread.is_owed {
        "The outcome has changed since, so the next issue has to report it."
      } else {
        "If the outcome changes, the next issue will report it."
      }
    </p>
    <a href="/stories/{thread.id}">"The story so far"</a>
  </section>
}
