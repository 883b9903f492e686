// One thread.
import router
import extra/data_table/pagination { Pagination }
import ../../src/posts
import ../../src/threads
import ./layout { Shell }
import ./outcome_panel { OutcomePanel }
import ./post_views { PostView, ReplyForm }
import ./thread_header { ThreadHeader }

view ThreadScreen(id: Text, edit page: Int = 1) at "/threads/{id}" in Shell {
  live thread = await Server.threads.one(id)
  live shown = await Server.posts.page(id, @page)

  <title>"{@thread.title} · The Follow-Up"</title>
  <ThreadHeader thread={@thread}/>
  <div class="with-sidebar">
    <div class="stack">
      for post in @shown.posts { <PostView thread_id={id} post={post}/> }
      if @shown.page_count > 1 {
        <Pagination
          page={@shown.number}
          page_count={@shown.page_count}
          on.change={router.push("/threads/{id}?page={value}")}
        />
      }
      <ReplyForm thread_id={id} on.sent={@page = value}/>
    </div>
    <aside class="stack first-on-phone"><OutcomePanel thread={@thread}/></aside>
  </div>
}
