// The list of threads.
import ../../src/forum
import ./layout { Shell }

view ForumScreen(after: Text = "") at "/forum" in Shell {
  live page = await Server.forum.list(cursor: after)

  <title>"Forum"</title>
  <h1>"Forum"</h1>
  <ul class="list">
    for thread in @page.threads {
      <li>
        <div><span class="thread-title">{thread.title}</span><small>{thread.starter}</small></div>
      </li>
    }
  </ul>
}
