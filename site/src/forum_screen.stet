// The list of threads.
import avatar { Avatar }
import icons { Icon }
import widgets/relative_time { RelativeTime }
import widgets/tabs
import ../../src/forum { Filter, ListedThread, Search }
import ./layout { Shell }
import ./verdict_views { VerdictBadge }

table filter_label(filter: Filter) -> Str {
  :everything => "All"
  :open       => "Still open"
  :settled    => "Settled"
  :mine       => "Started by me"
}

view ForumScreen(
  edit show: Filter = :everything,
  edit search: Search = "",
  edit after: Text = "",
) at "/forum" in Shell {
  live page = await Server.forum.list(@show, @search, @after)
  live awaited = await Server.forum.awaiting_my_outcome()

  <title>"Forum · The Follow-Up"</title>
  <header>
    <hgroup>
      <h1>"Forum"</h1>
      <p>"Start something, talk it over, and come back to say how it went."</p>
    </hgroup>
    <a class="button primary" href="/forum/new"><Icon name={icons.plus}/>"Start a thread"</a>
  </header>
  if not @awaited.is_empty() { <Reminder threads={@awaited}/> }
  <div class="row filters">
    <tabs.Tabs
      id="threads"
      aria-label="Which threads"
      items={Filter.all}
      selected={@show}
      on.select={(@show, @after) = (value, "")}
    >
      view label(filter) { {filter_label(filter)} }
    </tabs.Tabs>
    <input
      type="search"
      aria-label="Search titles"
      placeholder="Search titles"
      maxlength="120"
      value={edit @search}
      on.input={@after = ""}
    />
  </div>
  <tabs.Panel id="threads">
    if @page.threads.is_empty() {
      is_whole_forum = @show == :everything and @search.is_blank()
      <p class="empty">
        if is_whole_forum { "Nobody has started a thread yet." } else { "No threads match." }
      </p>
    }
    <ul class="list">
      for thread in @page.threads { <ThreadRow thread={thread}/> }
    </ul>
  </tabs.Panel>
  <nav class="row" aria-label="Pages">
    if not @after.is_empty() {
      <a href="/forum?show={@show.name}&search={@search}">"Latest threads"</a>
    }
    if @page.next is some(next) {
      <a class="end" href="/forum?show={@show.name}&search={@search}&after={next}">
        "Older threads"
      </a>
    }
  </nav>
}

view Reminder(threads: List<ListedThread>) {
  <section class="card stack reminder">
    <div class="captioned">
      <h2 class="kicker">"Readers are waiting to hear"</h2>
      <p class="muted">
        "The digest featured what you started. Once there's an outcome, record it."
      </p>
    </div>
    for thread in threads { <a href="/threads/{thread.id}">{thread.title}</a> }
  </section>
}

view ThreadRow(thread: ListedThread) {
  <li>
    <Avatar name={thread.starter} class="wide-only"/>
    <div>
      <a class="thread-title" href="/threads/{thread.id}">{thread.title}</a>
      <small>
        "{thread.starter} · {thread.post_count.with_noun("post", "posts")} · "
        <RelativeTime at={thread.last_active} is_past={true}/>
        if thread.was_featured { " · " <span class="primary">"In the digest"</span> }
      </small>
    </div>
    <VerdictBadge verdict={thread.verdict}/>
  </li>
}
