// A post, and the forms that edit and add one.
import avatar { Avatar }
import calls
import editing { Draft }
import icons { Icon }
import locale
import widgets/dialog
import widgets/menus
import ../../src/posts { ShownPost }
import ./layout { TextField }

pub view PostView(thread_id: Text, post: ShownPost, is_by_editor: Bool) {
  live decision = calls.deciding_on(post.text)
  var is_editing = false

  action remove() {
    skip if running

    if await dialog.confirm("Remove this post?", accept: "Remove it", is_destructive: true) {
      await Server.posts.remove(thread_id, post.id, @decision.seen)
    }
  }

  <article class="post">
    <Avatar name={post.author}/>
    <div>
      <div class="row byline">
        <strong>{post.author}</strong>
        if is_by_editor { <span class="badge primary">"Editor"</span> }
        if post.is_by_starter { <span class="badge">"Starter"</span> }
        <small class="muted">
          {locale.date_time(post.written)}
          if post.is_edited { " · edited" }
        </small>
        if post.may_remove {
          <menus.Menu aria-label="Options for {post.author}'s post" class="ghost icon small end">
            view label() { <Icon name={icons.ellipsis}/> }
            if post.may_edit {
              <menus.MenuItem on.click={@is_editing = true}>"Edit"</menus.MenuItem>
            }
            <menus.MenuItem on.click={remove()}>"Remove"</menus.MenuItem>
          </menus.Menu>
        }
      </div>
      if @is_editing {
        <PostEditor thread_id={thread_id} post={post} on.close={@is_editing = false}/>
      } else {
        <p class="typed">{post.text}</p>
      }
    </div>
  </article>
}

view PostEditor(thread_id: Text, post: ShownPost, on.close) {
  var draft = Draft.of(post.text)

  <form
    edits={edit @draft}
    key={post.id}
    on.submit={
      await Server.posts.update(thread_id, post.id, form)
      on.close()
    }
  >
    <div><textarea aria-label="Your post" value={edit @draft} required autofocus></textarea></div>
    <footer>
      <button type="button" on.click={on.close()}>"Cancel"</button>
      <button class="primary">"Save"</button>
    </footer>
  </form>
}

// `on.sent` is given the number of the page that the reply is on.
pub view ReplyForm(thread_id: Text, on.sent: Int) {
  <form
    on.submit={
      page = await Server.posts.reply(thread_id, form)
      form.reset()
      on.sent(page)
    }
  >
    <TextField label="Your reply" name="text" required/>
    <footer><button class="primary">"Post reply"</button></footer>
  </form>
}
