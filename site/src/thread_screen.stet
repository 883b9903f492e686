// One thread.
import locale
import router
import extra/data_table/pagination { Pagination }
import ../../src/posts
import ../../src/threads
import ./layout { Shell }
import ./post_views { PostView, ReplyForm }

view ThreadScreen(id: Text, edit page: Int = 1) at "/threads/{id}" in Shell {
  live thread = await Server.threads.one(id)
  live shown = await Server.posts.page(id, @page)

  <title>"{@thread.title} · The Follow-Up"</title>
  <header>
    <hgroup>
      <h1>{@thread.title}</h1>
      <p>"Started by {@thread.starter} on {locale.moment_date(@thread.started, :long)}"</p>
    </hgroup>
  </header>
  <div class="with-sidebar">
    <div class="stack">
      for post in @shown.posts { <PostView post={post}/> }
      if @shown.page_count > 1 {
        <Pagination
          page={@shown.number}
          page_count={@shown.page_count}
          on.change={router.push("/threads/{id}?page={value}")}
        />
      }
      <ReplyForm thread_id={id} on.sent={@page = value}/>
    </div>
  </div>
}
