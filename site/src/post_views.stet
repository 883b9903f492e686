// A post, and the form that adds one.
import avatar { Avatar }
import widgets/relative_time { RelativeTime }
import ../../src/posts { ShownPost }
import ./layout { TextField }

pub view PostView(post: ShownPost) {
  <article class="post">
    <Avatar name={post.author}/>
    <div>
      <div class="row byline">
        <strong>{post.author}</strong>
        if post.is_by_starter { <span class="badge">"Starter"</span> }
        <small class="muted"><RelativeTime at={post.written} is_past={true}/></small>
      </div>
      <p class="typed">{post.text}</p>
    </div>
  </article>
}

// `on.sent` is given the number of the page that the reply is on.
pub view ReplyForm(thread_id: Text, on.sent: Int) {
  <form
    on.submit={
      page = await Server.posts.reply(thread_id, form)
      form.reset()
      on.sent(page)
    }
  >
    <TextField label="Your reply" name="text" required/>
    <footer><button class="primary">"Post reply"</button></footer>
  </form>
}
